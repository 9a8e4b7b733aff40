// The lemma that shows that a measure loses nothing in the shape that it's saved in.
part of quote

pub proof fn is_saved_whole(measure: Measure, saved: SavedMeasure) {
  claim Measure.from_stand_in(measure.stand_in()) == measure
  claim Measure.from_stand_in(saved) is some(opened) and opened.stand_in() == saved
}
