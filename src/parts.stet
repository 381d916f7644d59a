// The draft's other pages: the templates and modules that some article only uses under the draft.
import ./survey { Revision }

// What came of asking the wiki for a page's latest revision.
pub type Sighting = at(Revision) | missing | unanswered
