// How a lane's review is meaning.stet's.

part of calendar

pub spec fn Learner.is_of(self, course: Course) -> Bool {
  identical(@model, course.model) and identical(@first_recall, course.first_recall)
}

// The marks before and after some cards are seen on a day.
pub spec data Change { course: Course, day: Int, before: List<Mark>, after: List<Mark> }

// The entry is of a card that's `late` days overdue, and that's reviewed in this change.
pub spec fn Change.covers(self, entry: Entry, layout: Layout, trial: Size, late: Int) -> Bool {
  card = layout.card_of(entry)
  layout.is_entry(entry, @before)
    and card < @after.size
    and 0 <= @day <= max_days
    and @before[card].due_day == @day - late
    and @before[card].reviews < layout.max_reviews()
    and identical(@after[card], @course.seen_on(@day, trial, card, @before[card]))
}

// The piles have gained just these cards, each as it is after the change and on its new day.
// `today` is the position of the day's pile. The last pile doesn't count.
pub spec fn Change.has_filed(
  self,
  entries: [Entry],
  was: [List<Entry>],
  now: [List<Entry>],
  today: Int,
  layout: Layout,
) -> Bool {
  now.size == was.size and every pile in 0..now.size - 1 {
    (pile > today or now[pile] == was[pile])
      and (every entry in now[pile] { was[pile].has(entry) or layout.is_entry(entry, @after) })
      and every card: Int {
        layout.times_in(now[pile], card)
          == layout.times_in(was[pile], card)
            + if @days_ahead(card) == pile - today { layout.times_in(entries, card) } else { 0 }
      }
  }
}

pub spec fn Change.days_ahead(self, card: Int) -> Int {
  if 0 <= card < @after.size { @after[card].due_day - @day } else { 0 }
}

spec fn Change.is_result(
  self,
  entry: Entry,
  days: u32,
  was: Entry,
  limit: Int,
  layout: Layout,
) -> Bool {
  card = layout.card_of(entry)
  card == layout.card_of(was)
    and layout.is_entry(entry, @after)
    and @days_ahead(card) >= 1
    and days == min(@days_ahead(card), limit)
}

spec fn is_next_stability(
  next: F32,
  entry: Entry,
  learner: Learner,
  trial: Size,
  late: Int,
) -> Bool {
  opaque
  before = Stability.of(stability_of(entry)) else return true
  if not (0 <= late <= max_days) { return true }
  gap = F32(interval(before) + late)
  draw = luck(trial, learner.layout.card_of(entry), learner.layout.reviews_in(tag_of(entry)))
  identical(
    next,
    learner.model.next_stability(before, gap, draw < F64(chances(before, gap).recall)),
  )
}

spec fn is_reviewed(
  entry: Entry,
  days: u32,
  was: Entry,
  learner: Learner,
  trial: Size,
  late: Int,
  limit: Int,
) -> Bool {
  tag_of(entry) == tag_of(was) + learner.layout.one_review()
    and is_next_stability(stability_of(entry), was, learner, trial, late)
    and days == min(days_until_due(stability_of(entry)), limit)
}

proof fn review_is_seen(
  change: Change,
  learner: Learner,
  trial: Size,
  late: Int,
  limit: Int,
  was: Entry,
  entry: Entry,
  days: u32,
) {
  require learner.is_of(change.course),
    0 <= late <= max_days,
    change.covers(was, learner.layout, trial, late)
  require is_reviewed(entry, days, was, learner, trial, late, limit)
  claim change.is_result(entry, days, was, limit, learner.layout)

  count_review(learner.layout, tag_of(was))
  unfold is_next_stability(stability_of(entry), was, learner, trial, late)
}
