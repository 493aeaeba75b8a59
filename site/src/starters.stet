// Stars to start from. None of them wins a glade as it is.
import ./design { Design }

pub table Starter | title: Str | code: Str {
  inchling        | "Inchling" | "t2st2st1st1i-t2st2st1st1s-t2st2st1st1s-t2st2st1st1o-t2st2st1st1s-t2st2st1st1s"
}

pub fn Starter.design(self) -> Design {
  Design.from_code(@code) else panic("{@title} has a mistake in its code")
}
