// Stars to start from. None of them wins a glade as it is.
import ./design { Design }

pub table Starter | title: Str | about: Str {
  inchling        | "Inchling" | "Creeps east by night"
  bud             | "Bare bud" | "Has no barbs yet"
  stilts          | "Stilts"   | "Stands up by day too"
  tumbler         | "Tumbler"  | "Lurches and spins"
}

pub table code_of(starter: Starter) -> Str {
  :inchling => "t2st2st1st1i-t2st2st1st1s-t2st2st1st1s-t2st2st1st1o-t2st2st1st1s-t2st2st1st1s"
  :bud      => "t2st2st2st2s-t2st2st2st2s-t2st2st2st2s-t2st2st2st2s-t2st2st2st2s-t2st2st2st2s"
  :stilts   => "t2st2st2st2i-u2su2su2s-t2st2st2st2s-u2su2su2s-t2st2st2st2s-u2su2su2s"
  :tumbler  => "t2st2st2st2st2o-t1st1st1s-u1su1su1su1su1i-u1su1su1su1s-u1su1su1su1i-t1st1st1st1s"
}

pub fn Starter.design(self) -> Design {
  Design.from_code(code_of(self)) else panic("{@title} has a mistake in its code")
}
