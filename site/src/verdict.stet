// How a trial went, and what the player might try next.
import ./design { ray_count }
import ./ground { Ground, is_in_leaves }
import ./sac { spores_at_first, spores_in_a_puff }
import ./setting { Setting }
import ./space { Point }
import ./strip { step_minutes }
import ./trial { Frame, Step, first_minute, last_step, minute_of }
import ./weather { Shower, Weather }

// A loss gets the first of these that applies, as `judge` claims.
pub type Verdict =
  | won
  | too_little_rain
  | too_many_segments(allowed: Int, used: Int)
  // It hardly left the spot. If it has the barbs that a walk needs, it isn't asked for them.
  | stayed_put(has_opposed_tips: Bool)
  // A ray kept in too many spores for the goal, though the center may have been mostly open.
  | kept_spores_in(covered_minutes: Int, rainy_minutes: Int)
  // Its spores were lost before the longest spell of rain, or after it.
  | early_showers
  | later_showers
  // They were lost during that spell.
  | went_past
  | fell_short
  | missed_clearing

// A star has left the spot once it's this many millimeters from the start.
const spot_radius = 25.0

// The last step before a shower that starts or ends at this minute. The step at the minute itself
// is already wet if the shower starts then, and dry if it ends, so this is one earlier.
fn step_before(minute: Int) -> Step { (minute - first_minute) / step_minutes - 1 }

// How many can be lost or still held in a trial that meets the goal.
fn spare_spores(setting: Setting) -> Int { spores_at_first - setting.goal }

fn rainy_steps(weather: Weather) -> List<Step> {
  List.filled_by<Step>(last_step, i => i + 1).filter(step => weather.is_raining(minute_of(step)))
}

// How many spores all the rain could free, if the center were never covered.
fn most_freed(weather: Weather) -> Int { spores_in_a_puff * rainy_steps(weather).size }

// How many spores were lost in leaves at the steps before this minute. It has its own arithmetic,
// so that a slip in `step_before` can't change the claims too.
spec fn lost_before(frames: [Frame], minute: Int) -> Int {
  frames.get((minute - first_minute) / step_minutes - 1)?.sac.lost else 0
}

pub fn judge(frames: [Frame], setting: Setting) -> Verdict {
  require frames.size == last_step + 1
  spec has_met_goal = frames[last_step].sac.beyond >= setting.goal
  spec segments = frames[0].rays.sum(strips => strips.size)
  claim (result == :won) == (has_met_goal and segments <= setting.most_segments)

  // No star is blamed for losing where there's too little rain for any to win.
  claim (result == :too_little_rain)
    == (not has_met_goal and most_freed(setting.weather) < setting.goal)

  // Anywhere else, a star that's over the limit is told so, with the right numbers.
  claim (result is :too_many_segments(_, _))
    == (result != :too_little_rain and segments > setting.most_segments)
  claim if result is :too_many_segments(most, count) {
    most == setting.most_segments and count == segments
  }

  spec is_to_blame = result is not :won | :too_little_rain | :too_many_segments(_, _)

  // Otherwise, a star hardly left the spot just when it loses, and never gets 25 mm from the start.
  spec has_stayed = every frame in frames { frame.pose.position.distance_to(Point {}) < 25.0 }
  claim (result is :stayed_put(_)) == (is_to_blame and has_stayed)

  // A lid is blamed just when the spores that it kept in would lose the glade by themselves, unless
  // the star never left the spot.
  spec released = frames[last_step].sac.beyond + frames[last_step].sac.lost
  claim (result is :too_little_rain | :too_many_segments(_, _) | :stayed_put(_))
    or (result is :kept_spores_in(_, _)) == (released < setting.goal)

  spec spell = setting.weather.longest_spell() else Shower { starts: 0, ends: 0 }
  spec lost_early = lost_before(frames, spell.starts)
  spec lost_in_spell = lost_before(frames, spell.ends) - lost_early
  spec lost_later = frames[last_step].sac.lost - lost_before(frames, spell.ends)

  // Failing those, early showers are blamed when they left too few spores to meet the goal. Next,
  // later ones are when they lost more than the longest spell, and else early ones if it lost none.
  spec has_lost_them = is_to_blame and not has_stayed and released >= setting.goal
  spec is_lost_early = spores_at_first - lost_early < setting.goal
  claim (result == :later_showers)
    == (has_lost_them and not is_lost_early and lost_later > lost_in_spell)
  claim (result == :early_showers)
    == (has_lost_them and (is_lost_early or lost_later <= lost_in_spell == 0))

  // No rain is blamed in which nothing was lost, and the longest spell isn't blamed for less than
  // was lost after it.
  claim if result == :early_showers { lost_early > 0 }
  claim if result is :went_past | :fell_short | :missed_clearing {
    lost_in_spell != 0 and lost_in_spell >= lost_later
  }

  // Getting further from the leaves is no help on a ground of leaves, and a ground of moss has no
  // clearing.
  claim if setting.ground.cover == :leaves {
    result != :fell_short
  } else {
    result != :missed_clearing
  }

  sac = frames[last_step].sac
  if sac.beyond < setting.goal and most_freed(setting.weather) < setting.goal {
    return :too_little_rain
  }

  used = frames[0].rays.sum(strips => strips.size)
  if used > setting.most_segments { return :too_many_segments(setting.most_segments, used) }
  if sac.beyond >= setting.goal { return :won }
  if frames.all(frame => frame.pose.position.distance_to(Point {}) < spot_radius) {
    return :stayed_put(has_opposed_tips(frames[0]))
  }

  if sac.held > spare_spores(setting) {
    rainy = rainy_steps(setting.weather)
    covered = rainy.count(step => frames[step].is_covered)
    return :kept_spores_in(covered * step_minutes, rainy.size * step_minutes)
  }

  blame_lost_spores(frames, setting)
}

// For a star that released enough spores, but lost too many: which rain they were lost in.
fn blame_lost_spores(frames: [Frame], setting: Setting) -> Verdict {
  spell = setting.weather.longest_spell() else panic("there's rain enough for the goal")
  (before_spell, end_of_spell) = (step_before(spell.starts), step_before(spell.ends))
  lost_early = frames[before_spell].sac.lost
  lost_in_spell = frames[end_of_spell].sac.lost - lost_early
  lost_later = frames[last_step].sac.lost - frames[end_of_spell].sac.lost
  if lost_early > spare_spores(setting) { return :early_showers }
  if lost_later > lost_in_spell { return :later_showers }
  if lost_in_spell == 0 { return :early_showers }
  blame_the_walk(frames[..=before_spell], setting.ground)
}

// For a star that lost its spores in the longest spell: where its `walk` had taken it by then.
fn blame_the_walk(walk: [Frame], ground: Ground) -> Verdict {
  has_been_on_moss = walk.any(frame => not is_in_leaves(ground, frame.pose.position))
  if has_been_on_moss and is_in_leaves(ground, walk[walk.size - 1].pose.position) {
    :went_past
  } else if ground.cover == :leaves {
    :missed_clearing
  } else {
    :fell_short
  }
}

// Whether some ray's tip pulls, and the tip opposite pushes.
fn has_opposed_tips(frame: Frame) -> Bool {
  tips = frame.rays.map(strips => strips[strips.size - 1].segment.barb)
  for ray, barb in tips {
    if barb == :pull and tips[(ray + ray_count / 2) % ray_count] == :push { return true }
  }

  false
}

pub fn advice(verdict: Verdict, goal: Int) -> Text {
  match verdict {
    :won => "The spores are away, and there will be earthstars here next autumn."
    :too_little_rain => "There isn't enough rain here to free {goal.with_commas()} spores."
    :too_many_segments(allowed, used) =>
      "This glade allows {allowed} segments, and this star has {used}."
    :stayed_put(false) => "It hardly left the spot. Try a barb that pulls on one tip, and one that pushes on the tip opposite."
    :stayed_put(true) => "It hardly left the spot. Its rays may be too thick or too short to take a step, or its barbs may be working against one another."
    :kept_spores_in(covered, rainy) => "A ray covered the center for {covered.with_commas()} of the {rainy.with_commas()} minutes that it rained. Make it thinner or shorter."
    :early_showers => "Early showers knocked spores into the leaves. One long, thick ray would keep the center covered."
    :later_showers =>
      "Later showers knocked spores into the leaves. It needs to be on moss for those too."
    :went_past => "It reached open moss, but was back among leaves when the rain came. Slow it, or aim it elsewhere."
    :fell_short => "It was too near the leaves when the rain came. Thin, long rays take bigger steps, and barbs steer."
    :missed_clearing => "It wasn't squarely in the clearing when the rain came. Barbs steer, and thin, long rays take bigger steps."
  }
}
