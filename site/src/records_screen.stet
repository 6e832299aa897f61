// The strikes and the turnout of an instructor's past classes.
import locale
import extra/data_table { DataTable, actions_column, column }
import widgets/tabs
import ../../share/policy { history_days }
import ../../src/records { PastClass, Strike }
import ./badges { OutcomeBadge }
import ./identity { Identity }
import ./layout { Shell }

table Part | label: Str {
  strikes  | "Strikes"
  turnout  | "Turnout"
}

view RecordsScreen(edit show: Part = :strikes) at "/records" in Shell {
  live records = await Server.records.recent()

  <title>"Records"</title>
  <hgroup>
    <h1>"Records"</h1>
    <p>
      "Your classes from the last {history_days} days. Only you and the member concerned can see a strike."
    </p>
  </hgroup>
  <tabs.Tabs
    id="records"
    aria-label="Kind of record"
    items={Part.all}
    selected={@show}
    on.select={@show = value}
  >
    view label(part) { {part.label} }
  </tabs.Tabs>
  <tabs.Panel id="records">
    match @show {
      :strikes => <StrikeTable strikes={@records.strikes}/>
      :turnout => <TurnoutTable classes={@records.classes}/>
    }
  </tabs.Panel>
}

view StrikeTable(strikes: List<Strike>) {
  live columns = [
    column("member", "Member", cell_class: "wrap", also_shows: ["email"]),
    column("title", "Class"),
    column("starts_at", "Date"),
    column("outcome", "Reason"),
    column("counts_until", "Counts until"),
    actions_column("Excuse", width: 120),
  ]
  live table = data_table.table(strikes, it => "{it.class_id} {it.member_id}", @columns)

  <DataTable
    table={@table}
    label="Strikes given"
    empty="Nobody has had a strike from your classes."
  >
    view cell(strike, field) {
      match field {
        "title" => <a href="/classes/{strike.class_id}">{strike.title}</a>
        "starts_at" => "{locale.moment_date(strike.starts_at)}"
        "outcome" => <OutcomeBadge outcome={strike.outcome}/>
        "counts_until" => "{status_of(strike)}"
        "actions" => if strike.outcome.is_strike() { <ExcuseButton strike={strike}/> }
        else => <Identity name={strike.member} email={strike.email}/>
      }
    }
  </DataTable>
}

fn status_of(strike: Strike) -> Text {
  if strike.outcome is :missed_at_short_notice { return "Doesn't count" }
  if strike.is_excused { return "Excused" }
  strike.counts_until.map(end => locale.moment_date(end)) else "Expired"
}

view ExcuseButton(strike: Strike) {
  live verb = if strike.is_excused { "Restore" } else { "Excuse" }

  <button
    class="small"
    aria-label="{@verb} the strike of {identity.in_words(strike.member, strike.email)} for {strike.title}"
    on.click={await Server.records.excuse(strike.class_id, strike.member_id, not strike.is_excused)}
  >
    {@verb}
  </button>
}

view TurnoutTable(classes: List<PastClass>) {
  live columns = [
    column("title", "Class"),
    column("starts_at", "Date"),
    column("capacity", "Places"),
    column("came", "Came"),
    column("walked_in", "Walked in"),
    column("canceled_late", "Canceled late"),
    column("strikes", "Strikes"),
  ]
  live table = data_table.table(classes, it => it.id, @columns)

  <DataTable
    table={@table}
    label="Past classes"
    empty="A class is listed here once you've confirmed who came."
  >
    view cell(class, field) {
      match field {
        "title" => <a class="row-link" href="/classes/{class.id}">{class.title}</a>
        else => "{@table.cell_text(class, field)}"
      }
    }
  </DataTable>
}
