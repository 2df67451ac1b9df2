// The controls below the scene.
import icons { Icon }
import widgets/dialog
import ./film
import ./hand
import ./lens { Lens }
import ./sea { Tide }
import ./species { Species }
import ./visit { Pace }

pub view Toolbar() {
  <div class="toolbar">
    <Larvae/>
    <Current/>
    <Lenses/>
    <Time/>
    <More/>
  </div>
}

view Group(label: Str, children: view()) {
  <fieldset>
    <legend>{label}</legend>
    <div class="row">children()</div>
  </fieldset>
}

view Larvae() {
  live left = visit.sea.reef.larvae_left()

  // Choosing a species is how Prune is put down, so that works even with no larvae left.
  live is_unavailable = @left == 0 and not hand.is_pruning

  <Group label="{@left.with_noun("larva", "larvae")} to settle">
    <div class="segmented">
      for species in Species.all {
        <button
          aria-pressed={hand.species == species and not hand.is_pruning}
          aria-disabled={@is_unavailable}
          data-tip={species.habit}
          on.click={if not @is_unavailable { hand.choose(species) }}
        >
          <svg class="glyph {species.name}" viewBox="0 0 24 24" aria-hidden="true">
            <path d={glyph_of(species)}/>
          </svg>
          {species.title}
        </button>
      }
      <button
        aria-pressed={hand.is_pruning}
        data-tip="Cut coral back, and let it grow again."
        on.click={hand.choose_pruning()}
      >
        <Icon name={icons.scissors}/>
        "Prune"
      </button>
    </div>
  </Group>
}

table glyph_of(species: Species) -> Literal {
  :fan     => "M12 22V3M12 17C7 15 4 12 2 8M12 17C17 15 20 12 22 8M12 12C9 10 7 7 6.5 4M12 12C15 10 17 7 17.5 4"
  :whip    => "M12 22C11 14 14 9 13 2M12 20C7 17 6 11 7 5M12 19C17 17 19 13 19 8"
  :thicket => "M12 22V17L7 15L3 16M7 15L6 10L3 8M6 10L9 7M12 17L14 12L13 7M12 17L18 16L21 12M14 12L18 8"
}

view Current() {
  <Group label="Current">
    <div class="segmented">
      <TideButton tide={:westward} icon={icons.arrow_left}/>
      <TideButton tide={:turning} icon={icons.arrow_left_right}/>
      <TideButton tide={:eastward} icon={icons.arrow_right}/>
    </div>
  </Group>
}

view TideButton(tide: Tide, icon: icons.Drawing) {
  <IconButton
    label={tide.title}
    icon={icon}
    aria-pressed={visit.sea.tide == tide}
    on.click={visit.set_tide(tide)}
  />
}

view Lenses() {
  <Group label="View">
    <div class="segmented">
      for lens in Lens.all {
        <button aria-pressed={visit.lens == lens} on.click={visit.set_lens(lens)}>
          {lens.title}
        </button>
      }
    </div>
  </Group>
}

view Time() {
  <Group label="Time">
    <div class="segmented">
      <PaceButton pace={:paused} label="Pause" icon={icons.pause}/>
      <PaceButton pace={:gentle} label="Play" icon={icons.play}/>
      <PaceButton pace={:swift} label="Fast" icon={icons.fast_forward}/>
    </div>
    // A button that was really disabled would lose the focus.
    <button class="primary" aria-disabled={visit.is_skipping} on.click={visit.skip_decade()}>
      "+10 years"
    </button>
  </Group>
}

view PaceButton(pace: Pace, label: Str, icon: icons.Drawing) {
  <IconButton
    label={label}
    icon={icon}
    aria-pressed={visit.pace == pace}
    on.click={visit.set_pace(pace)}
  />
}

view More() {
  <Group label="Reef">
    <IconButton label="Logbook" icon={icons.book_open} on.click={Window.scroll_to("logbook")}/>
    <IconButton label="Save a picture" icon={icons.camera} on.click={film.save_picture()}/>
    <IconButton label="New seabed" icon={icons.rotate_ccw} on.click={start_over()}/>
  </Group>
}

view IconButton(label: Str, icon: icons.Drawing, ...button) {
  <button class="ghost icon" aria-label={label} data-tip={label} ...><Icon name={icon}/></button>
}

action start_over() {
  skip if running

  is_sure = await dialog.confirm(
    "Start on a bare seabed?",
    detail: "This reef will be gone for good.",
    accept: "Start over",
    is_destructive: true,
  )

  if is_sure { visit.clear_seabed() }
}
