// What the code measures between positions is what the claims say of their ends.
part of air

pub proof fn reversal_is_exchange(job: Job, visits: [Visit], low: Int, high: Int) {
  require 0 <= low < high <= visits.size

  claim reversal_gain(job, visits, low, high) == exchange_saving(
    point(job, source(visits, low)),
    point(job, target(visits, low)),
    point(job, source(visits, high)),
    destination(job, target(visits, high)),
  )
}
