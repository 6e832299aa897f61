// The classes, as members see them.
import server/backend { Now, User }
import ./access
import ./listing { Listing }
import ./state { State }

export query upcoming(user: User, db: State, now: Now) -> List<Listing> {
  access.listings(db, user, since: now, now)
}

export query one(user: User, db: State, now: Now, id: Text) -> Listing {
  access.listing(db, user, id, access.stored_class(db, id), now)
}
