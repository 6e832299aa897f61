// An instructor's own classes.
import icons { Icon }
import ../../src/classes
import ./class_card { ClassesByDay }
import ./layout { ForInstructors }

view TeachingScreen() at "/teaching" in ForInstructors {
  live mine = await Server.classes.mine()
  live unconfirmed = @mine.filter(it => it.phase.is_taking_attendance())
  live upcoming = @mine.filter(it => it.phase.is_upcoming())

  <title>"Teaching"</title>
  <header>
    <h1>"Teaching"</h1>
    <a class="button primary" href="/teaching/new"><Icon name={icons.plus}/>"Post a class"</a>
  </header>
  if not @unconfirmed.is_empty() {
    <section>
      <h2>"Waiting for attendance"</h2>
      <ClassesByDay listings={@unconfirmed}/>
    </section>
  }
  <section>
    <h2>"Coming up"</h2>
    if @upcoming.is_empty() { <p class="empty">"You have no classes coming up."</p> }
    <ClassesByDay listings={@upcoming}/>
  </section>
}
