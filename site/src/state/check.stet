// Check wardrobe, which runs when its list is opened, and again if an item or a rule changes.
import worker
import ../rules/check/results { CheckResults }
import ../rules/check/search { CheckSearch }
import ./studio

// This leaves time to draw a long list within half a minute.
const time_limit = 25s

pub var is_open = false
var found = CheckResults()

// This is none while the check is working.
pub var results: Frozen<CheckResults>? = none

pub fn open() { @is_open = true }

pub fn close() {
  @is_open = false
  @results = none
}

task keep_up_to_date {
  run while @is_open
  restart on studio.wardrobe, studio.rulebook

  @results = none
  @found = CheckResults()
  await race(() => await work(), () => await sleep(time_limit))
  @results = Frozen.of(@found)
}

// The worker can be stopped even in the middle of a job, so each row is fetched once it's found.
fn work() {
  (body, wardrobe, rulebook) = (studio.body, studio.wardrobe, studio.rulebook)
  var search = await worker.keep(() => CheckSearch(body, wardrobe, rulebook))
    else return await work_here(CheckSearch(body, wardrobe, rulebook))
  while not @found.is_complete {
    progress = await search.run(it => it.advance())
    @found.add(progress)
  }
}

// This is for when the worker's script can't be loaded, as on a page that has gone offline.
fn work_here(take search: CheckSearch) {
  while not @found.is_complete {
    await sleep(1ms)
    @found.add(search.advance())
  }
}
