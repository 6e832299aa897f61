// The classes, as members see them.
import server/backend { Now, User }
import ./access
import ./listing { Listing }
import ./state { State }

export query upcoming(_user: User, db: State, now: Now) -> List<Listing> {
  access.listings(db, now)
}
