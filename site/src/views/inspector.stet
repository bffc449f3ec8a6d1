// The selected item's sizes and figures.
import icons { Icon }
import ../rules/item { Depth, Extent, Figure, Inches, Item, Kind }
import ../rules/shape
import ../rules/wording
import ../state/commands
import ../state/edits
import ../state/selection
import ../state/yard
import ./checklist
import ./joining
import ./length_field { LengthField, Limits }
import ../rules/pieces { Pieces }

const any_size = Limits { least: 1, most: item.max_inches }
const any_figure = Limits { least: 0, most: item.max_inches }

// The warnings are below the fields, which would otherwise jump about as they're filled in.
pub view Inspector(one: Item, at: Size, on.back) {
  <div class="panel form inspector" id="inspector" tabindex="-1">
    <Actions is_part={one.playset is not none} on.back={on.back()}/>
    if one.playset is some(playset) { <joining.PlaysetFields playset={playset} at={at}/> }
    <div class="item-row"><checklist.Summary item={one} passes={yard.survey.passes(at)}/></div>
    <label>
      "Name"
      <input
        maxlength="40"
        autocomplete="off"
        value={one.name}
        on.change={edits.change_selected(it => it.name = value.trim())}
      />
    </label>
    <Sizes one={one}/>
    if one.is_equipment() {
      <Instructions one={one}/>
      <MulchTick one={one}/>
    }
    <Position one={one}/>
    if one.is_equipment() { <joining.Joining one={one} at={at}/> }
  </div>
  if not yard.survey.passes(at) {
    <div class="to-mend">
      <div class="found"><checklist.PieceWarnings survey={yard.survey} at={at}/></div>
      if is_misplaced(at) {
        <button class="primary" on.click={commands.run(:find_spot)}>
          <Icon name={icons.wand_sparkles}/>"Find a clear spot"
        </button>
      }
    </div>
  }
}

fn is_misplaced(at: Size) -> Bool {
  yard.current.parts_of(at)
    .any(part => yard.survey.warnings[part].any(warning => warning.is_about_place()))
}

view Actions(is_part: Bool, on.back) {
  <div class="actions">
    <button class="ghost small" on.click={on.back()}>
      <Icon name={icons.arrow_left}/>"All pieces"
    </button>
    <button class="ghost small" on.click={commands.run(:duplicate)}>
      <Icon name={icons.copy_plus}/>"Duplicate"
    </button>
    <button class="ghost small" on.click={commands.run(:remove)}>
      <Icon name={icons.trash_2}/>{if is_part { "Remove part" } else { "Remove" }}
    </button>
  </div>
}

table width_name(kind: Kind) -> Str {
  :swing or :tire_swing => "Along the beam"
  :dome                 => "Across"
  :tree                 => "Across the trunk and low branches"
  :fence or :seesaw     => "Length"
  else                  => "Width"
}

table length_name(kind: Kind) -> Str {
  :swing or :tire_swing => "Front to back"
  :slide                => "Ladder to foot"
  :fence or :gate       => "Thickness"
  :seesaw               => "Width"
  else                  => "Length"
}

view Sizes(one: Item) {
  <div class="pair">
    <LengthField
      label={width_name(one.kind)}
      inches={one.width}
      limits={any_size}
      on.enter={edits.change_selected(it => it.width = Extent(value))}
    />
    if not one.kind.is_round {
      <LengthField
        label={length_name(one.kind)}
        inches={one.length}
        limits={any_size}
        on.enter={edits.change_selected(it => it.length = Extent(value))}
      />
    }
  </div>
}

table hint_for(figure: Figure, kind: Kind) -> Str {
  :height | :swing or :tire_swing => "Up to the pivot."
  :height | _                     => "Its highest seat or deck."
  :around | _                     => "Out from every side."
  :reach  | :swing                => "Each way from the beam."
  :reach  | :tire_swing           => "Every way from the pivot."
  :reach  | _                     => "On from the slide's foot."
}

view Instructions(one: Item) {
  <h2>"From its instructions"</h2>
  <div class="pair">
    <FigureField one={one} figure={:height}/>
    <FigureField one={one} figure={:around}/>
    if one.kind.motion != :still { <FigureField one={one} figure={:reach}/> }
    <LengthField
      label="Mulch depth"
      placeholder="Optional"
      hint="It gets {yard.current.chart.depth_under(one)} in."
      inches={one.figures.depth}
      limits={length_field.any_depth}
      may_be_blank={true}
      on.enter={edits.change_selected(it => it.figures.depth = Depth(value))}
      on.clear={edits.change_selected(it => it.figures.depth = none)}
    />
  </div>
  <label>
    <input
      type="checkbox"
      checked={one.is_shareable}
      on.change={edits.change_selected(it => it.is_shareable = checked)}
    />
    "Its clear space is shareable"
  </label>
  <small class="muted">
    "Two zones may overlap only if both are shareable. A swing's arc and a slide's run-out never are."
  </small>
}

view MulchTick(one: Item) {
  <h2>"What's under it"</h2>
  <label>
    <input
      type="checkbox"
      checked={one.is_mulched}
      on.change={edits.change_selected(it => it.is_mulched = checked)}
    />
    "Its mulch is already down"
  </label>
  <small class="muted">
    "Tick this if its own beds, as they're drawn now, are full to its depth. A change to those beds or that depth clears the tick."
  </small>
}

view FigureField(one: Item, figure: Figure) {
  <LengthField
    label={wording.figure_name(figure, one.kind)}
    placeholder="Missing"
    class.lacking={one.lacks(figure)}
    class.doubtful={wording.doubt(one, figure) is not none}
    hint={wording.doubt(one, figure) else hint_for(figure, one.kind)}
    inches={one.figures.get(figure)}
    limits={any_figure}
    may_be_blank={true}
    on.enter={edits.change_selected(it => it.figures.set(figure, Inches(value)))}
    on.clear={edits.change_selected(it => it.figures.set(figure, none))}
  />
}

view Position(one: Item) {
  <h2>"Where its center is"</h2>
  if one.playset is not none {
    <small class="muted">
      if selection.is_alone {
        "These move this part alone."
      } else {
        "These move the whole playset."
      }
    </small>
  }
  <div class="pair">
    <LengthField
      label="From the left"
      inches={one.x}
      limits={Limits { least: 0, most: yard.current.width }}
      on.enter={edits.move_selected(it => it.x = value)}
    />
    <LengthField
      label="From the top"
      inches={one.y}
      limits={Limits { least: 0, most: yard.current.length }}
      on.enter={edits.move_selected(it => it.y = value)}
    />
  </div>
  if one.can_turn() {
    <div class="actions">
      <button class="small" on.click={commands.run(:turn(-3))}>
        <Icon name={icons.rotate_ccw}/>"Turn left"
      </button>
      <span class="muted number">"{one.turn * shape.degrees_per_turn}°"</span>
      <button class="small" on.click={commands.run(:turn(3))}>
        <Icon name={icons.rotate_cw}/>"Turn right"
      </button>
    </div>
  }
}
