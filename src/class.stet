// A class, as it's saved.
import ../share/details { Details }

pub data Class { instructor_id: Text, details: Details }
