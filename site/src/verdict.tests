import ./design { star }
import ./glade { solution }
import ./starters { Starter, code_of }
import ./trial { run }

fn verdict_on(code: Str, glade: Glade) -> Verdict {
  judge(run(star(code), glade.weather(), glade.drifts()), glade)
}

expect verdict_on(solution(:oak), :oak) == :won
expect verdict_on("t1s-t1s-t1s-t1s-t1s-t1s", :oak) == :stayed_put
expect verdict_on(solution(:oak), :showers) == :opened_early
expect verdict_on(code_of(:inchling), :oak) == :fell_short

test "a star that crosses the fairy ring's clearing went past it" {
  code = "t1st1st1st1st1i-t1st1st1st1s-t1st1st1st1st1o-t1st1st1st1st1o-t1st1st1st1s-t1st1st1st1st1i"
  expect verdict_on(code, :ring) == :went_past
}

test "no starter wins as it is" (starter: Starter, glade: Glade) {
  expect verdict_on(code_of(starter), glade) != :won
}

test "a lid that lifts too late for the dry spell's rain stayed shut" {
  legs = "t1st1st1st1st1i-t1st1st1st1st1i-t1st1st1st1st1s-t1st1st1st1st1o-t1st1st1st1st1o"
  expect verdict_on("t4st4st4st4st4s-{legs}", :drought) == :stayed_shut
}
