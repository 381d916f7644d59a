// What the rendering service gave for one side of one article.
import ./survey { Revision }

// `revision` is the one that the service says it rendered.
pub data Rendering {
  revision: Revision,
  html: Text,
  templates: List<Text> = [],  // all the templates and modules that it used or looked for
  missing_templates: List<Text> = [],
  // These two come from its limit report, and unfinished.stet says why it takes both.
  is_out_of_script_time: Bool = false,
  exceeded_limit: Text? = none,
}

pub type Attempt = rendered(Rendering) | timed_out | failed(Text)

// The pages that are listed for one side and not for the other. It takes both to tell.
pub fn only_in(side: Attempt, other: Attempt) -> List<Text> {
  claim every title: Text {
    result.has(title)
      == (side is :rendered(ours)
        and other is :rendered(theirs)
        and ours.templates.has(title)
        and not theirs.templates.has(title))
  }

  :rendered(ours) = side else return []
  :rendered(theirs) = other else return []
  in_theirs = Set.of(theirs.templates)
  ours.templates.filter(title => not in_theirs.has(title))
}
