// Words the reasons for refusing the teacher's file.
import ./figure {
  Flaw, max_lines_meeting, max_strokes, min_line_gap, min_odd_gap, min_point_gap, min_radius,
}
import ./handout { label }
import ./instructions { BadLine }
import ./miss { Miss, miss_reach }
import ./sketch { Sketch }

// The message says where the fault is, and what to mend.
pub data Refusal { message: Text }

pub fn Refusal.bad_line(bad: BadLine) -> Refusal {
  Refusal { message: "line {bad.number}: {bad.advice}" }
}

pub fn Refusal.no_figure() -> Refusal { Refusal { message: "there's no `figure` in it" } }

pub fn Refusal.repeat(earlier: Size, place: Size) -> Refusal {
  both = "{label(earlier)} and {label(place)}"
  Refusal { message: "{both} are the same figure once they're scaled, so change one" }
}

pub fn Refusal.repeat_by_fill(earlier: Size, place: Size, sheet_name: [Text]) -> Refusal {
  Refusal {
    message: "{label(earlier)} and {label(place)} would be the same figure, since "
      + "{label(place)} is filled from {sheet_name.join(" ")}. "
      + "Choose another seed, or change your figure",
  }
}

pub fn Refusal.same_strokes(place: Size, strokes: Int) -> Refusal {
  refusal_at(place, "its figure already {needs(strokes)}, so ask for another number")
}

pub fn Refusal.no_look_alike(place: Size, strokes: Int, original_strokes: Int) -> Refusal {
  refusal_at(
    place,
    "no new look-alike was found that {needs(strokes)} and keeps the rules. Try a number nearer "
      + "to its figure's {original_strokes}, or leave more room in the figure",
  )
}

// No full stop follows a point, since she may copy it.
pub fn Refusal.near_miss(place: Size, miss: Miss, sketch: Sketch) -> Refusal {
  refusal_at(
    place,
    "{sketch.pinpoint(miss.from)} just misses {sketch.pinpoint(miss.to)} by under "
      + "{miss_reach} mm on the page. To make the lines meet, use the same point for both",
  )
}

pub fn Refusal.broken_rule(place: Size, flaw: Flaw, sketch: Sketch) -> Refusal {
  refusal_at(place, advice(flaw, sketch))
}

fn advice(flaw: Flaw, sketch: Sketch) -> Text {
  match flaw {
    :loose_end(end) => "there's a loose end at {sketch.locate(end)}. A line has to end on another"
    :not_connected => "it's in separate parts. A figure has to be connected, all in one piece"
    :crowded_points(one, other) => {
      "the junctions or corners at {sketch.locate(one)} and {sketch.locate(other)} are too close. "
        + "They have to be {min_point_gap} mm apart on the page"
    }
    :crowded_marks(one, other) => {
      "the odd junctions at {sketch.locate(one)} and {sketch.locate(other)} are too close. "
        + "They have to be {min_odd_gap} mm apart on the page"
    }
    :busy_junction(junction) => {
      "too many lines meet at {sketch.locate(junction)}. At most {max_lines_meeting} may"
    }
    :crowded_lines(spot) => {
      "two lines are too close near {sketch.locate(spot)}. They have to stay {min_line_gap} mm "
        + "apart on the page, or meet at an angle of about 26 degrees or more, without grazing"
    }
    :speck(center) => {
      "the circle around {sketch.locate(center)} is too small to trace. "
        + "Its radius has to be {min_radius} mm or more on the page"
    }
    :too_many_strokes(strokes) => {
      "it needs {strokes} strokes, and a figure may need at most {max_strokes}"
    }
  }
}

fn refusal_at(place: Size, advice: Str) -> Refusal {
  Refusal { message: "{label(place)}: {advice}" }
}

fn needs(strokes: Int) -> Text { "needs {strokes.with_noun("stroke", "strokes")}" }
