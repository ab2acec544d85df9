// How much of the year's limit the cuts use.
import ./plan { Plan }
import ./words

pub view Gauge(plan: Plan) {
  live used = plan.share_after(plan.made_count)
  live planned = plan.share_after(plan.cuts.size)

  // The bar ends at the limit, unless the cuts that were made have passed it.
  live full = max(max(plan.limit * 10, @planned), 1)

  <div class="gauge">
    <div class="bar" aria-hidden="true">
      <span class="planned" style.width="{@planned * 100 / @full}%"></span>
      <span class="used" style.width="{@used * 100 / @full}%"></span>
    </div>
    <dl>
      <div><dt>"Live wood cut"</dt><dd>{words.percent(@used)}</dd></div>
      <div><dt>"With every cut"</dt><dd>{words.percent(@planned)}</dd></div>
      <div><dt>"Yearly limit"</dt><dd>"{plan.limit}%"</dd></div>
    </dl>
    if @used > plan.limit * 10 {
      <p class="alert warning">
        "The cuts that you’ve made are over the limit as it now stands, so no more live wood will be advised this year."
      </p>
    }
  </div>
}
