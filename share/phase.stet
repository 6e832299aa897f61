// Where a class has got to. The server works this out, so a device's clock makes no difference.

pub type Phase = before_deadline | after_deadline | running | ended | confirmed | called_off

pub fn Phase.is_upcoming(self) -> Bool { self is :before_deadline | :after_deadline }

// From the start until attendance is confirmed, the instructor can change ticks and walk-ins.
pub fn Phase.is_taking_attendance(self) -> Bool { self is :running | :ended }

pub fn Phase.has_begun(self) -> Bool { self is :running | :ended | :confirmed }
