// Undo and Redo, and what follows from a step that they take.
import ./bench
import ./bests
import ./history { Changed }
import ./links
import ./playback

pub fn undo() { follow(history.step_back()) }

pub fn redo() { follow(history.step_forward()) }

fn follow(changed: Changed?) {
  match changed else return {
    :star(turns) => {
      bench.follow_ray(turns)
      links.leave_link()
    }
    :plan => {
      bests.offer_earlier_best()
      playback.move_to(:yours)
    }
  }
}
