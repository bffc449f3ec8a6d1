// What must hold of mulch that's already down. That no tick outlasts a change to its piece's beds
// is claimed by `ticks.clear_stale`.
part of survey

// The harm to rule out is mulch that's left off the list, and isn't there. This goes by the beds as
// they're drawn, and not by how they're measured.
pub proof fn the_order_is_never_short(yard: Plan, point: surfacing.Within) {
  spec survey = Survey(yard)
  spec lack = surfacing.true_lack(
    survey.beds,
    survey.full_beds,
    yard.width * surfacing.inch,
    yard.length * surfacing.inch,
    point,
  )

  spec poured = lack * (100 + yard.supplies.settling)
  claim survey.order.bags * yard.supplies.bag_in_specks() >= poured
  claim survey.order.cubic_inches * 100 * surfacing.square_inch >= poured

  surfacing.the_shortfall_is_enough(survey.beds, survey.full_beds, yard.width, yard.length, point)
  spec measured = surfacing.shortfall(survey.beds, survey.full_beds, yard.width, yard.length)
  scaling_keeps_order(lack, measured, 100 + yard.supplies.settling)
}

proof fn scaling_keeps_order(less: Int, more: Int, extra: Int) {
  require less <= more and extra > 0
  claim less * extra <= more * extra
}

pub proof fn every_tick_leaves_nothing_to_buy(yard: Plan) {
  require yard.outline != :single
  require every one in yard.items { one.is_mulched or not one.is_equipment() }

  spec survey = Survey(yard)
  claim survey.order.bags == 0 and survey.order.cubic_inches == 0

  prove every piece in survey.layout.footprints { piece.item.is_mulched or piece.zones.is_empty() }
  prove every bed in survey.beds { survey.full_beds.has(bed) }
  surfacing.full_beds_lack_nothing(survey.beds, survey.full_beds, yard.width, yard.length)
}

// With nothing ticked, the order is the one for all of the layers.
pub proof fn no_tick_leaves_nothing_out(yard: Plan) {
  require every one in yard.items { not one.is_mulched }

  spec survey = Survey(yard)
  claim survey.order.bags_saved == 0 and survey.mulched().is_empty()
  claim surfacing.shortfall(survey.beds, survey.full_beds, yard.width, yard.length)
    == survey.layers.sum(layer => layer.depth * layer.specks)

  // The list of ticked pieces can have no first item, and there are no full beds to measure.
  prove every piece in survey.layout.footprints { not piece.item.is_mulched }
  prove if survey.mulched().first() is some(one) { survey.mulched().has(one) }
  prove survey.full_beds.is_empty()
  surfacing.empty_beds_lack_it_all(survey.beds, survey.full_beds, yard.width, yard.length)

  spec whole = surfacing.volume(survey.beds, yard.width, yard.length)
  spec all = survey.order.bags + survey.order.bags_saved
  less_takes_no_more(all, survey.order.bags, whole, whole, yard.supplies)
  less_takes_no_more(survey.order.bags, all, whole, whole, yard.supplies)
}

// More ticks never add a bag, and the list says just how many they save.
pub proof fn a_tick_only_saves_bags(before: Plan, after: Plan) {
  require after.is_but_for_ticks(before)
  require every at, one in before.items { after.items[at].is_mulched or not one.is_mulched }

  spec was = Survey(before)
  spec now = Survey(after)
  claim now.order.bags <= was.order.bags
  claim now.order.bags + now.order.bags_saved == was.order.bags + was.order.bags_saved

  beds.ticks_only_fill(was.layout.footprints, now.layout.footprints, before.chart, before.outline)
  surfacing.fuller_beds_lack_no_more(
    was.beds, was.full_beds, now.full_beds, before.width, before.length,
  )
  prove now.beds == was.beds and now.layers == was.layers

  spec whole = surfacing.volume(was.beds, before.width, before.length)
  spec was_lacking = surfacing.shortfall(was.beds, was.full_beds, before.width, before.length)
  spec now_lacking = surfacing.shortfall(was.beds, now.full_beds, before.width, before.length)
  spec was_all = was.order.bags + was.order.bags_saved
  spec now_all = now.order.bags + now.order.bags_saved
  less_takes_no_more(now.order.bags, was.order.bags, now_lacking, was_lacking, before.supplies)
  less_takes_no_more(now_all, was_all, whole, whole, before.supplies)
  less_takes_no_more(was_all, now_all, whole, whole, before.supplies)
}

proof fn less_takes_no_more(
  few: Int,
  many: Int,
  less: Int,
  more: Int,
  supplies: shopping.Supplies,
) {
  require less <= more and supplies.are_bags_for(few, less) and supplies.are_bags_for(many, more)
  claim few <= many
}

pub proof fn a_tick_changes_no_bed_or_board(before: Plan, after: Plan) {
  require after.is_but_for_ticks(before)
  require every at, one in before.items { after.items[at].is_mulched or not one.is_mulched }

  spec was = Survey(before)
  spec now = Survey(after)
  claim now.beds == was.beds and now.layers == was.layers and identical(now.outline, was.outline)
  claim now.order.boards == was.order.boards and now.order.specks == was.order.specks

  beds.ticks_only_fill(was.layout.footprints, now.layout.footprints, before.chart, before.outline)
  shopping.only_mulch_is_saved(
    was.layers,
    surfacing.volume(was.beds, before.width, before.length),
    surfacing.shortfall(was.beds, was.full_beds, before.width, before.length),
    surfacing.shortfall(now.beds, now.full_beds, before.width, before.length),
    edging.total_inches(was.outline),
    before.supplies,
  )
}

pub proof fn a_tick_changes_no_warning(
  before: Plan,
  after: Plan,
  old_survey: Survey,
  survey: Survey,
  at: Size,
  warning: Warning,
) {
  require after.is_but_for_ticks(before) and at < before.items.size
  require old_survey.is_of(before) and survey.is_of(after)
  claim survey.warnings[at].has(warning) == old_survey.warnings[at].has(warning)

  spec was = old_survey.layout.footprints
  spec now = survey.layout.footprints
  prove every index, one in was {
    now[index].body == one.body and now[index].zones == one.zones and now[index].path == one.path
  } by {
    zones.ticking_keeps_ground(one, now[index])
  }

  prove every group: List<Size> {
    parts.is_cut_off(now, at, group) == parts.is_cut_off(was, at, group)
  }

  prove survey.layout.deserves(at, warning) == old_survey.layout.deserves(at, warning)
}
