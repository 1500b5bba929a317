// All that's worked out ahead for one shape.
import ./balance { Profile }
import ./coloring { Toll }
import ./extent { Outline }
import ./margins { Margins }
import ./placements { Placements }
import ./shape { Shape }
import ./spot { Step }
import ./tactic { Tactic }

// What the search needs to lay a piece in one pose.
pub data Template { steps: List<Step>, toll: Toll, outline: Outline, profile: Profile }

// The square that's `step` from the piece's first one lies on the cell.
pub data Lay { pose: placements.PoseNumber, step: Step }

// Only `placements` is the same for every tactic.
pub type Kit<words> {
  pub readonly placements: Placements<words>,
  pub readonly margins: Box<Margins<words>> = Box.of(Margins.empty<words>()),
  pub readonly templates: List<Template> = [],  // by pose
  pub readonly lays: List<Lay> = [],            // by placement
  pub readonly lightest: Profile = Profile.of([]),
  is_first: Bool,
}

pub fn Kit.new<words>(shape: Shape, may_flip: Bool, is_first: Bool, tactic: Tactic) -> Kit<words> {
  var kit = Kit { placements: Placements.new<words>(shape, may_flip), is_first }
  kit.adopt(tactic)
  kit
}

pub fn Kit.adopt(edit self, tactic: Tactic) {
  @templates = @placements.figures.map(figure => {
    outline = Outline.of(figure.steps, tactic)
    Template {
      steps: figure.steps.map(step => Step.of(step, tactic)),
      toll: Toll.new(figure.shading, @placements.darks, @is_first),
      outline,
      profile: Profile.of(figure.steps.map(step => tactic.view(step).y - outline.top)),
    }
  })

  @lays = @placements.all.map(lay => Lay { pose: lay.pose, step: Step.of(lay.step, tactic) })
  @lightest = Profile.lightest(@templates.map(template => template.profile))
  @margins.fill(@placements, @templates.map(template => template.outline), tactic)
}
