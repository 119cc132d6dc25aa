// Lemmas that the claims in rotas.stet and calendars.stet are proved with.
part of rotas

pub proof fn counts_working_minutes(rota: Rota, minute: Int) {
  claim rota.tally(minute + 1) == rota.tally(minute) + if rota.works(minute) { 1 } else { 0 }

  counts_once(rota.working, minute.floor_mod(week_length))
}

pub proof fn finds_working_minutes(rota: Rota, number: Int) {
  claim rota.tally(rota.numbered(number)) == number and rota.works(rota.numbered(number))

  index = number.floor_mod(rota.working.size)
  counts_up_to(rota.working, rota.working[index], index)
}

spec fn rises(items: [Int]) -> Bool {
  every i in 1..items.size { items[i - 1] < items[i] }
}

proof fn counts_once(items: [Int], limit: Int) {
  require rises(items)

  claim items.count(item => item < limit + 1)
    == items.count(item => item < limit) + if items.has(limit) { 1 } else { 0 }
}

proof fn counts_up_to(items: [Int], limit: Int, index: Int) {
  require rises(items) and 0 <= index <= items.size
  require index == 0 or items[index - 1] < limit
  require index == items.size or items[index] >= limit

  claim items.count(item => item < limit) == index
}
