// What any member may know about a class.
import ../share/details { Details }
import ./class { Class }

pub data Listing { key id: Text, details: Details, instructor: Text }

pub fn Listing.new(id: Str, class: Class, instructor: Str) -> Listing {
  Listing { id, details: class.details, instructor }
}
