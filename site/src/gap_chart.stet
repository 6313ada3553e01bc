// For each question, a line from 0 to 100% with a mark for how often each kind of asker heard yes.
import ../../share/comparison { Comparison }
import ../../share/survey { Asker, Question }
import ./badges { AskerMark }
import ./gaps
import ./wording

pub view GapChart(comparison: Comparison) {
  <div class="gap-chart">
    for question in Question.all { <GapLine comparison={comparison} question={question}/> }
  </div>
}

view GapLine(comparison: Comparison, question: Question) {
  live by_distributors = comparison.distributors.percent_yes(question)
  live by_listeners = comparison.independent.percent_yes(question)
  live gap = comparison.gap?.on(question)
  live stands_out = @gap is some(points) and gaps.stands_out(points)

  // Each figure goes on the side that's away from the other mark.
  live is_rosier = (@gap else 0) >= 0

  <div class="gap-line">
    <span class="topic">{wording.topic(question)}</span>
    <div class="track">
      if (@by_distributors, @by_listeners) is (some(one), some(other)) {
        <span
          class="between"
          class.wide={@stands_out and @is_rosier}
          style.left="{min(one, other)}%"
          style.width="{(one - other).abs()}%"
        ></span>
      }
      if @by_distributors is some(percent) {
        <Point asker={:distributor} percent={percent} has_figure_after={@is_rosier}/>
      }
      if @by_listeners is some(percent) {
        <Point asker={:independent} percent={percent} has_figure_after={not @is_rosier}/>
      }
    </div>
    <span class="gap" class.wide={@stands_out}>{gaps.describe(@gap)}</span>
  </div>
}

view Point(asker: Asker, percent: Int, has_figure_after: Bool) {
  <span class="point {asker.name}" class.after={has_figure_after} style.left="{percent}%">
    <AskerMark asker={asker}/>
    <span class="sr-only">"{wording.asker(asker)} "</span>
    <b>"{percent}%"</b>
  </span>
}

pub view Legend() {
  <p class="legend">
    <span>"Households who said yes to"</span>
    <span class="asker"><AskerMark asker={:distributor}/>"distributors"</span>
    <span class="asker"><AskerMark asker={:independent}/>"independent listeners"</span>
  </p>
}
