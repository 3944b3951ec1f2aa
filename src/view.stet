// What the screen shows, and what each key does.
import extra/term_ui as ui
import ./census { Census }

pub fn show(census: Census) {
  ui.scroll_list("regions", census.regions.size, index => {
    region = census.regions[index]
    ui.label("{region.name}: {region.population.with_commas()}")
  })

  if ui.is_pressed(:char('q'), help: "quit") { ui.quit() }
  ui.key_help()
}
