// What the server saves, and the rules that it follows. Rows are held in memory, and each change is
// synced to a log on disk before the reply is sent.
import server/members
import server/private_rows { Private }
import server/saved_state
import server/store
import ./class { Class }
import ./roles { Role }

// A form shows the message that follows each `where`.
pub type UserName = Text
  where not it.is_blank() and it.char_count() <= 100, "Enter a name of up to 100 characters."

pub data ClassIndexes { start: store.Index<Moment> }

pub ClassIndexes is store.Indexes<Text, Private<Class>> {
  fn add_keys(edit self, _id: Text, stored: Private<Class>) {
    @start.add(stored.read_for_index(@start).details.starts_at)
  }
}

pub type State {
  // By user id. Show these to others, and not email addresses.
  pub names: store.Table<Text, UserName> = store.Table(),

  // By id. Strikes are worked out from a class's list, so each row is private to its instructor.
  pub classes: store.Table<Text, Private<Class>, store.InMemory, ClassIndexes> = store.Table(),
}

pub State is store.Tables

pub fn State.name_of(self, user_id: Str) -> Text { @names.get(user_id) else "" }

// The classes that start after `since`, with their ids, soonest first.
pub fn State.classes_after(self, since: Moment) -> List<(Text, Private<Class>)> {
  @classes.all_by(it => it.start).after(since).to_list()
}

pub fn State.add_class(edit self, id: Str, class: Class) {
  @classes.insert(id, Private(class.instructor_id, class))
}

pub const database = saved_state.Database<State>.new()

// Users sign in with an email address that they've shown is theirs. Their session is in a cookie.
pub const store_options: saved_state.Options = saved_state.Options {
  members: members.Options {
    token_transport: :cookie,
    names: :confirmed_emails,
    // So that an admin who leaves can be removed by another. Any admin can then demote or disable
    // the rest, so say that in your README.
    top_role: Role.admin.rank(),
  },
}

pub State is saved_state.Stored {
  keeps_members = true
  keeps_jobs = true
  staff_role = Role.instructor.rank()  // The lowest rank for an export that takes `Staff`.

  // This runs after every change, whichever mutation, job or sign-up made it. If a rule is broken,
  // nothing is saved.
  fn rules(before: State, after: State, edit tx: saved_state.Tx) {
    State { names, classes } = after

    only_own_name = names.all_changes(before.names, (member_id, _, _) => member_id == tx.user_id)
    tx.guard_rule(
      "only an instructor can set someone else's name",
      only_own_name or tx.role >= Role.instructor.rank(),
    )

    is_own_class = classes.all_new_values(
      before.classes,
      stored => stored.owner,
      owner => owner == tx.user_id and tx.role >= Role.instructor.rank(),
    )
    kept_own_class =
      tx.keeps_rule("only an instructor posts a class, and as their own", is_own_class)
    proved require kept_own_class
  }
}
