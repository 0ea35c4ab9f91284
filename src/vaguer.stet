// Proves that leaving rooms off triggers and actions hides no chain, loop or opposing recipe.
part of findings

// It's the same trigger, with or without its room.
spec fn hears_as_much(vague: Event, placed: Event) -> Bool {
  vague == placed or vague == placed.anywhere()
}

spec fn does_as_much(vague: Command, placed: Command) -> Bool {
  (vague.setting == placed.setting or vague.setting == placed.setting.anywhere())
    and vague.kind == placed.kind
    and vague.effects == placed.effects
}

// It's the same recipe, with any of its rooms left off, or with none.
spec fn is_vaguer(vague: Behavior, placed: Behavior) -> Bool {
  hears_as_much(vague.trigger, placed.trigger) and every command in placed.commands {
    any other in vague.commands { does_as_much(other, command) }
  }
}

spec fn are_vaguer(vague: [Behavior], placed: [Behavior]) -> Bool {
  every recipe in placed {
    any other in vague { is_vaguer(other, recipe) }
  }
}

pub proof fn leaving_rooms_off_hides_no_chain_or_loop(
  vague: Behavior,
  placed: Behavior,
  vague_catalog: [Behavior],
  catalog: [Behavior],
  layout: Layout,
) {
  require is_vaguer(vague, placed) and are_vaguer(vague_catalog, catalog)
  claim if has_sensitive_chain(placed, catalog, layout) {
    has_sensitive_chain(vague, vague_catalog, layout)
  }

  claim if has_loop(placed, catalog, layout) { has_loop(vague, vague_catalog, layout) }

  prove every chain: Chain, heard: Event, trigger: Event {
    if is_chain(placed, chain, catalog, layout)
        and sets_off(last(placed, chain), trigger, layout)
        and hears_as_much(heard, trigger) {
      leads_to(vague, heard, vague_catalog, layout)
    }
  } by {
    the_chain_stays(
      heard, trigger, chain.recipes.size, chain, vague, placed, vague_catalog, catalog, layout,
    )
  }

  tracing.a_sensitive_chain_has_an_end(placed, catalog, layout)
}

proof fn the_chain_stays(
  heard: Event,
  trigger: Event,
  count: Int,
  chain: Chain,
  vague: Behavior,
  placed: Behavior,
  vague_catalog: [Behavior],
  catalog: [Behavior],
  layout: Layout,
) {
  require is_vaguer(vague, placed) and are_vaguer(vague_catalog, catalog)
  require is_chain(placed, chain, catalog, layout) and 0 <= count <= chain.recipes.size
  require sets_off(along(count, placed, chain), trigger, layout) and hears_as_much(heard, trigger)
  claim leads_to(vague, heard, vague_catalog, layout)
  decreases count

  if count == 0 {
    the_link_stays(heard, trigger, vague, placed, layout)
  } else {
    source = chain.recipes[count - 1]
    prove every other in vague_catalog {
      if is_vaguer(other, source) { leads_to(vague, heard, vague_catalog, layout) }
    } by {
      the_chain_stays(
        other.trigger,
        source.trigger,
        count - 1,
        chain,
        vague,
        placed,
        vague_catalog,
        catalog,
        layout,
      )

      // The vaguer chain reaches `other`, which still sets off what `source` did.
      the_link_stays(heard, trigger, other, source, layout)
      tracing.chains_join(heard, 0, other, Chain { recipes: [] }, vague, vague_catalog, layout)
    }
  }
}

proof fn the_link_stays(
  heard: Event,
  trigger: Event,
  vague: Behavior,
  placed: Behavior,
  layout: Layout,
) {
  require is_vaguer(vague, placed) and hears_as_much(heard, trigger)
  require sets_off(placed, trigger, layout)
  claim sets_off(vague, heard, layout)

  prove every event: Event {
    if causes(placed, event) { causes(vague, event) or causes(vague, event.anywhere()) }
  }
}

// The fight may now be over the device, and no longer over its effects.
pub proof fn leaving_rooms_off_hides_no_opponent(
  vague: Behavior,
  placed: Behavior,
  vague_other: Behavior,
  other: Behavior,
  layout: Layout,
) {
  require is_vaguer(vague, placed) and is_vaguer(vague_other, other)
  claim if clash(placed, other, layout) { clash(vague, vague_other, layout) }

  prove every subject: Subject, a: Command, b: Command, x: Command, y: Command {
    if fight_over(subject, a, b, layout) and does_as_much(x, a) and does_as_much(y, b) {
      fight_over(subject, x, y, layout) or fight_over(:device(x.setting.device), x, y, layout)
    }
  }
}
