// The screens on which an instructor describes a class.
import editing { Draft }
import locale
import router
import widgets/toasts
import ../../share/details { Details }
import ../../src/classes
import ../../src/timetable
import ./layout { Field, ForInstructors }
import ./when

view NewClassScreen() at "/teaching/new" in ForInstructors {
  var draft = Draft<Details>.blank()

  <title>"Post a class"</title>
  <form
    class="class-form card"
    edits={edit @draft}
    key={1}
    on.submit={
      _ = await Server.classes.post(locale.zone_name() else "UTC", form)
      toasts.show("It's on the timetable.", kind: :success)
      router.push("/teaching")
    }
  >
    <h1>"Post a class"</h1>
    <ClassFields class={edit @draft}/>
    <label>
      "Repeat"
      <select name="weeks" value="1">
        <option value="1">"Just once"</option>
        for weeks in 2..=12 { <option value="{weeks}">"Weekly, for {weeks} weeks"</option> }
      </select>
    </label>
    <footer>
      <button class="primary">"Post"</button>
      <button type="button" on.click={router.push("/teaching")}>"Cancel"</button>
    </footer>
  </form>
}

view EditClassScreen(id: Text) at "/classes/{id}/edit" in ForInstructors {
  live listing = await Server.timetable.one(id)
  var draft = Draft.of(@listing.details)

  <title>"Edit a class"</title>
  <form
    class="class-form card"
    edits={edit @draft}
    key={id}
    on.submit={
      await Server.classes.revise(id, form)
      router.push("/classes/{id}")
    }
  >
    <h1>"Edit a class"</h1>
    <p class="muted">
      "The start, length and deadline are fixed once anyone has signed up. Extra places go to those who are waiting."
    </p>
    <ClassFields class={edit @draft}/>
    <footer>
      <button class="primary">"Save"</button>
      <button type="button" on.click={router.push("/classes/{id}")}>"Cancel"</button>
    </footer>
  </form>
}

view ClassFields(edit class: Draft<Details>) {
  <Field label="Name" value={edit @class.title} required placeholder="Gentle yoga"/>
  <Field label="Location" value={edit @class.location} required placeholder="Main hall"/>
  <div class="pair">
    <Field label="Starts" type="datetime-local" value={edit @class.starts_at} required/>
    <Field label="Length in minutes" type="number" value={edit @class.minutes} required/>
    <Field
      label="Deadline to cancel, in hours before"
      type="number"
      value={edit @class.notice_hours}
      required
    />
    <Field label="Places" type="number" value={edit @class.capacity} required/>
  </div>
  if @class.value() is some(details) {
    <p class="muted">"Canceling is late after {when.day_and_time(details.deadline())}."</p>
  }
  <div>
    <label>
      "Notes"
      <textarea value={edit @class.notes} placeholder="What to bring, and who it suits"></textarea>
    </label>
  </div>
}
