// Lets several threads count what has yet to happen.

pub port type Countdown { left: Int }

pub fn Countdown.new(left: Int) -> Countdown { Countdown { left } }

pub fn Countdown.count(edit self) { @left -= 1 }

pub fn Countdown.is_done(self) -> Bool { @left == 0 }
