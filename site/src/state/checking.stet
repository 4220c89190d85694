// Check wardrobe, which runs when its list is opened, and again if an item or a rule changes.
import worker
import ../rules/checklist { Checklist }
import ../rules/survey { Survey }
import ./studio

// This leaves time to draw a long list within half a minute.
const time_limit = 25s

pub var is_open = false
var found = Checklist()

// This is none while the check is working.
pub var checklist: Frozen<Checklist>? = none

pub fn open() { @is_open = true }

pub fn close() {
  @is_open = false
  @checklist = none
}

task check {
  run while @is_open
  restart on studio.wardrobe, studio.rulebook

  @checklist = none
  @found = Checklist()
  await race(() => await work(), () => await sleep(time_limit))
  @checklist = Frozen.of(@found)
}

// The worker can be stopped even in the middle of a job, so each row is fetched once it's found.
fn work() {
  (body, wardrobe, rulebook) = (studio.body, studio.wardrobe, studio.rulebook)
  var survey = await worker.keep(() => Survey(body, wardrobe, rulebook))
    else return await work_here(Survey(body, wardrobe, rulebook))
  while not @found.is_complete {
    progress = await survey.run(it => it.advance())
    @found.add(progress)
  }
}

// This is for when the worker's script can't be loaded, as on a page that has gone offline.
fn work_here(take survey: Survey) {
  while not @found.is_complete {
    await sleep(1ms)
    @found.add(survey.advance())
  }
}
