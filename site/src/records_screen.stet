// The strikes and the turnout of an instructor's past classes.
import fields
import locale
import extra/data_table { DataTable, actions_column, column }
import widgets/tabs
import ../../share/policy { history_days }
import ../../src/people { Contact }
import ../../src/records { PastClass, Strike }
import ./badges { OutcomeBadge, outcome_label }
import ./identity { Identity }
import ./layout { Shell }

table Part | label: Str {
  strikes  | "Strikes"
  turnout  | "Turnout"
}

view RecordsScreen(edit show: Part = :strikes) at "/records" in Shell {
  live records = await Server.records.recent()

  <title>"Records"</title>
  <hgroup>
    <h1>"Records"</h1>
    <p>
      "Your classes from the last {history_days} days. Only you and the member concerned can see a strike."
    </p>
  </hgroup>
  <tabs.Tabs
    id="records"
    aria-label="Kind of record"
    items={Part.all}
    selected={@show}
    on.select={@show = value}
  >
    view label(part) { {part.label} }
  </tabs.Tabs>
  <tabs.Panel id="records">
    match @show {
      :strikes => <StrikeTable strikes={@records.strikes}/>
      :turnout => <TurnoutTable classes={@records.classes}/>
    }
  </tabs.Panel>
}

// The search only reads a row's fields, so the words that its cells show have to be among them.
data StrikeRow { strike: Strike, reason: Text, status: Text }

StrikeRow is fields.Fields

view StrikeTable(strikes: List<Strike>) {
  live rows = strikes.map(strike => StrikeRow {
    strike,
    reason: outcome_label(strike.outcome),
    status: status_of(strike),
  })

  live columns = [
    column("strike.member", "Member", cell_class: "wrap", also_shows: ["strike.email"]),
    column("strike.title", "Class"),
    column("strike.starts_at", "Date"),
    column("strike.outcome", "Reason", also_shows: ["reason"]),
    column("strike.counts_until", "Counts until", also_shows: ["status"]),
    actions_column("Excuse", width: 120),
  ]
  live table = data_table.table(@rows, it => "{it.strike.class_id} {it.strike.member_id}", @columns)

  <DataTable
    table={@table}
    label="Strikes given"
    empty="Nobody has had a strike from your classes."
  >
    view cell(row, field) {
      strike = row.strike
      match field {
        "strike.title" => <a href="/classes/{strike.class_id}">{strike.title}</a>
        "strike.starts_at" => "{locale.moment_date(strike.starts_at)}"
        "strike.outcome" => <OutcomeBadge outcome={strike.outcome}/>
        "strike.counts_until" => "{row.status}"
        "actions" => if strike.outcome.is_strike() { <ExcuseButton strike={strike}/> }
        else => <Identity person={holder(strike)}/>
      }
    }
  </DataTable>
}

fn holder(strike: Strike) -> Contact {
  Contact { id: strike.member_id, name: strike.member, email: strike.email }
}

fn status_of(strike: Strike) -> Text {
  if strike.outcome is :missed_at_short_notice { return "Doesn't count" }
  if strike.is_excused { return "Excused" }
  strike.counts_until.map(end => locale.moment_date(end)) else "Expired"
}

view ExcuseButton(strike: Strike) {
  live verb = if strike.is_excused { "Restore" } else { "Excuse" }

  <button
    class="small"
    aria-label="{@verb} the strike of {identity.in_words(holder(strike))} for {strike.title}"
    on.click={await Server.records.excuse(strike.class_id, strike.member_id, not strike.is_excused)}
  >
    {@verb}
  </button>
}

view TurnoutTable(classes: List<PastClass>) {
  live columns = [
    column("title", "Class"),
    column("starts_at", "Date"),
    column("capacity", "Places"),
    column("came", "Came"),
    column("walked_in", "Walked in"),
    column("canceled_late", "Canceled late"),
    column("strikes", "Strikes"),
  ]
  live table = data_table.table(classes, it => it.id, @columns)

  <DataTable
    table={@table}
    label="Past classes"
    empty="A class is listed here once you've confirmed who came."
  >
    view cell(class, field) {
      match field {
        "title" => <a class="row-link" href="/classes/{class.id}">{class.title}</a>
        else => "{@table.cell_text(class, field)}"
      }
    }
  </DataTable>
}
