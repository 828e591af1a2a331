// Decides where the fronts pause for a new tier, and where each one stops to become a flat top.
import ./circles { Circle, sliding_radius, widest_circles }
import ./front { Front }
import ./outline { Outline, max_corners }
import ./ridges { Band, Misstep, Ridges }
import ./ring { sharp_cleft_degrees }

// A waist is narrow if it's at most this share of the width of the smaller part that it joins.
const narrow_share = 0.6

// Neither rounding nor a tremor may make a narrow waist broad, so it gets this many units to spare.
const waist_slack = 0.35

// A top comes at least this share of the way from the last waist to the peak.
const past_waist_share = 0.2

// The tip of a cleft that's this blunt can't reach the middle of a side before a narrow waist
// closes.
const safe_cleft_degrees = 80.0

// These are in units. A part that's shallower than a speck closes up, as its top couldn't be seen.
const thinnest_tier = 3.0
const speck_depth = 0.25

// Each meeting uses up an edge or a notch, so a cut that has gone right never needs this many.
const max_meetings = 10 * max_corners

// `top_share` is how wide a top is, as a share of the widest place in its part of the stone.
pub data Plan { tiers: Int, top_share: F64, tremor: F64 = 0.0, trims_spikes: Bool = false }

// An outline, and the widest circles that fit in it, largest first.
data Rough { outline: Outline, circles: List<Circle> }

// A front on its way to its top. A speck has none.
type Climb { front: Front, tier: Int, tier_depth: F64, top_depth: F64? }

pub fn cut_bands(outline: Outline, plan: Plan) -> List<Band> {
  rough = Rough { outline, circles: widest_circles(outline) }
  var ridges = Ridges()
  front = Front.start(outline, edit ridges, plan.tremor, choose_cleft_degrees(rough, plan))
  top_depth = choose_top_depth(front, rough, plan, ridges)
  var climbs: List<Climb> = [Climb { front, tier: 0, tier_depth: 0.0, top_depth }]
  for _ in 0..max_meetings {
    climb = climbs.pop() else {
      if plan.trims_spikes { ridges.trim_spikes() }
      return ridges.bands()
    }

    climbs.append(climb.step(rough, plan, edit ridges))
  }

  fail Misstep {}
}

// Clefts that are only just too blunt to be blunted can close up a side before its waist. They're
// only blunted as well if that finds more waists, since it adds facets.
fn choose_cleft_degrees(rough: Rough, plan: Plan) -> F64 {
  var ridges = Ridges(), safe_ridges = Ridges()
  usual = Front.start(rough.outline, edit ridges, plan.tremor, sharp_cleft_degrees)
  safe = Front.start(rough.outline, edit safe_ridges, plan.tremor, safe_cleft_degrees)
  loses_a_side =
    safe != usual and survey(safe, rough, safe_ridges).waists > survey(usual, rough, ridges).waists
  if loses_a_side { safe_cleft_degrees } else { sharp_cleft_degrees }
}

// Goes on to the next meeting or to the end of the tier, whichever comes first.
fn Climb.step(take self, rough: Rough, plan: Plan, edit ridges: Ridges) -> List<Climb> {
  tier_end = @tier_end(plan)
  if tier_end <= @front.depth { return @finish_tier(edit ridges) }

  parts = @front.advance(min(tier_end, @front.next_meeting()), edit ridges)
  parts.map(front => {
    top_depth = if parts.size > 1 {
      choose_top_depth(front, rough, plan, ridges)
    } else {
      @top_depth
    }

    Climb { front, tier: @tier, tier_depth: @tier_depth, top_depth }
  })
}

// The tiers that are left share the way to the top evenly. Where that's short, there are fewer.
fn Climb.tier_end(self, plan: Plan) -> F64 {
  top_depth = @top_depth else return F64.infinity()
  room = top_depth - @tier_depth
  tiers_left = min(F64(plan.tiers - @tier), (room / thinnest_tier).floor())
  if tiers_left <= 1.0 { top_depth } else { @tier_depth + room / tiers_left }
}

fn Climb.finish_tier(take self, edit ridges: Ridges) -> List<Climb> {
  @tier += 1
  @tier_depth = @front.depth
  if @top_depth == @front.depth {
    @front.become_top(@tier, edit ridges)
    return []
  }

  @front.begin_tier(@tier, edit ridges)
  [self]
}

fn choose_top_depth(front: Front, rough: Rough, plan: Plan, ridges: Ridges) -> F64? {
  ahead = survey(front, rough, ridges)
  if ahead.peak - front.depth < speck_depth { return none }
  cleared = max(front.depth, ahead.last_waist)
  max(ahead.peak * (1.0 - plan.top_share), cleared + (ahead.peak - cleared) * past_waist_share)
}

// The depths at which a front would vanish, and at which its last narrow waist would pinch off.
// `waists` counts the narrow ones that have more than a speck on each side.
type Survey { peak: F64, last_waist: F64, waists: Int }

// Runs a copy of a front to its end, to see what lies ahead of it.
fn survey(front: Front, rough: Rough, take scratch: Ridges) -> Survey {
  run_out(front, rough, edit scratch)
}

fn run_out(take front: Front, rough: Rough, edit ridges: Ridges) -> Survey fails Misstep {
  for _ in 0..max_meetings {
    depth = front.next_meeting()
    if not depth.is_finite() { break }
    parts = front.advance(depth, edit ridges)
    if parts.size != 1 {
      surveys = parts.map(part => run_out(copy part, rough, edit ridges))
      return combine(surveys, depth, is_waist(parts, rough, depth))
    }

    front = parts[0]
  }

  fail Misstep {}
}

// The survey of a front that ends at `depth`, from those of the parts that it splits into there.
fn combine(parts: [Survey], depth: F64, is_at_waist: Bool) -> Survey {
  sides = parts.count(part => part.peak - depth >= speck_depth)
  var whole = Survey {
    peak: depth,
    last_waist: if is_at_waist { depth } else { 0.0 },
    waists: if is_at_waist { max(sides - 1, 0) } else { 0 },
  }

  for part in parts {
    whole.peak = max(whole.peak, part.peak)
    whole.last_waist = max(whole.last_waist, part.last_waist)
    whole.waists += part.waists
  }

  whole
}

// Whether a front has split at a narrow waist. A part is as wide as the largest circle that has its
// center there. Notches outrun their edges, so that can be wider than its peak is deep.
fn is_waist(parts: [Front], rough: Rough, depth: F64) -> Bool {
  wide_enough = rough.circles.partition_point(circle => is_narrow(depth, circle.radius))
  circles = parts.filter_map(part => part.first_inside(rough.circles[..wide_enough]))
  circles.any(one => circles.any(other => is_narrow_between(one, other, rough.outline, depth)))
}

// A waist is at least as wide as the depth at which it splits. It's wider where sharp notches
// outrun their edges, as they do in the middle of a slim star, and a larger circle can then pass.
fn is_narrow_between(one: Circle, other: Circle, outline: Outline, depth: F64) -> Bool {
  waist = max(depth, sliding_radius(outline, one.center, other.center))
  one != other and is_narrow(waist, min(one.radius, other.radius))
}

fn is_narrow(waist: F64, side: F64) -> Bool { waist - waist_slack <= narrow_share * side }
