// The orders that may need a yes, and the questions that ask for it.
part of session

type Request = build_or_change_queue(Building) | scrap(Building) | start_over

pub fn build_or_change_queue(building: Building) { carry_out(:build_or_change_queue(building)) }

pub fn scrap(building: Building) { carry_out(:scrap(building)) }

pub fn start_over() { carry_out(:start_over) }

// Every question is asked from this one action, so that it can be waited for or withdrawn.
action carry_out(request: Request) {
  skip if running

  match request {
    :build_or_change_queue(building) => {
      if @current.queue_or_cancel(building) { save() } else { await build_if_agreed(building) }
    }
    :scrap(building) => await scrap_if_agreed(building)
    :start_over => await start_over_if_agreed()
  }
}

live is_asking = carry_out.running

fn withdraw_question() { carry_out.stop() }

fn build_if_agreed(building: Building) {
  @current.build(building) catch problem {
    // A refusal needs no reply, since the shipyard already says what's lacking.
    Warning(danger) = problem else return
    title = "Pilot: this {building.name} is too heavy"
    if not await overrules(danger, title, "Build anyway") { return }
    @current.build_despite_warning(building)
  }

  sound.play(:built)
  save()
}

fn scrap_if_agreed(building: Building) {
  if @current.scrapping_refusal(building) is not none { return }
  if not await agrees_to_scrap(building) { return }
  @current.scrap(building)
  save()
}

fn agrees_to_scrap(building: Building) -> Bool {
  if building == :beacon {
    question = "Scrap the beacon, and lose its charge?"
    return await dialog.confirm(question, accept: "Scrap it", is_destructive: true)
  }

  danger = @current.scrapping_warning(building) else return true
  await overrules(danger, "Pilot: we need that engine", "Scrap anyway")
}

fn overrules(danger: Warning, title: Str, accept: Str) -> Bool {
  detail = words.caution(danger)
  await dialog.confirm(
    title,
    detail: detail,
    accept: accept,
    decline: "Hold off",
    is_destructive: true,
  )
}

fn start_over_if_agreed() {
  is_sure = @current.is_over()
    or await dialog.confirm("Abandon this city?", accept: "Abandon it", is_destructive: true)
  if is_sure { found_city() }
}
