// Keeps the person's own experiment in the address, so that it outlasts a reload and can be shared.
// It's kept nowhere else, so a challenge's experiment never takes its place.
import browser
import router
import widgets/toasts
import ./bench
import ./examples { Example }
import ./link

pub fn open_linked_experiment() {
  text = router.query("hills") else return
  if link.read(text) is some(linked) {
    bench.start_from(linked)
  } else if link.is_only_procedure_broken(text) {
    toasts.show("That link's procedure is broken, so here's the first example.", kind: :warning)
  } else {
    toasts.show("That link doesn't hold a landscape, so here's the first example.", kind: :warning)
  }
}

task follow_experiment {
  restart on bench.own_experiment

  // Browsers limit how often the address can change, so wait for a drag to rest.
  await sleep(300ms)
  is_untouched = router.query("hills") is none and bench.own_experiment == Example.race.experiment()
  if not is_untouched { router.replace("?hills={link.write(bench.own_experiment)}") }
}

pub action copy_link() {
  skip if running

  place = window.location
  if await Clipboard.write("{place.origin}{place.pathname}?hills={link.write(bench.experiment)}") {
    toasts.show("Copied a link to this landscape.", kind: :success)
  } else {
    hint = if bench.challenge is none { " It's in the address bar too." } else { "" }
    toasts.show("This browser wouldn't copy the link.{hint}", kind: :warning)
  }
}
