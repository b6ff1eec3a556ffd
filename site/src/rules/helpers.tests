import time { Date }

pub const today = Date { year: 2027, month: 1, day: 8 }
