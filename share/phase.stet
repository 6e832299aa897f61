// Where a class has got to. The server works this out, so a device's clock makes no difference.

pub type Phase = before_deadline | after_deadline | running | ended | confirmed | called_off

pub fn Phase.is_upcoming(self) -> Bool { self is :before_deadline | :after_deadline }

pub fn Phase.has_begun(self) -> Bool { self is :running | :ended | :confirmed }
