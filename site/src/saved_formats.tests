// Issues exactly as earlier versions of the page saved them, the oldest first. They're literal
// text, so that no change to the types can change them too.

// This version saved to `:local`, which a crash can lose.
pub const before_crash_safety = `{"name":"No. 12","items":[`
  + `{"id":1,"kind":"chapter","title":"A","author":"","pages":7,"color_pages":2,"pictures":[5],"is_pinned":false},`
  + `{"id":2,"kind":"ad","title":"X","author":"","pages":1,"color_pages":0,"pictures":[],"is_pinned":false}`
  + `],"bundles":[{"id":1,"pages":8,"paper":"white"}]}`

// This one had no reach, and no pin on a chapter.
pub const before_swaps = `{"name":"No. 12","items":[`
  + `{"id":1,"kind":"chapter","title":"A","author":"","pages":4,"color_pages":0,"pictures":[],"is_pinned":false},`
  + `{"id":2,"kind":"chapter","title":"B","author":"","pages":4,"color_pages":1,"pictures":[],"is_pinned":false},`
  + `{"id":3,"kind":"chapter","title":"C","author":"","pages":4,"color_pages":0,"pictures":[],"is_pinned":false}`
  + `],"bundles":[{"id":1,"pages":8,"paper":"white"},{"id":2,"pages":4,"paper":"color"}]}`

// This one had both, and always numbered the pages from 1.
pub const before_first_page_number = `{"name":"No. 12","items":[`
  + `{"id":1,"kind":"chapter","title":"A","author":"","pages":4,"color_pages":0,"pictures":[],"is_pinned":true},`
  + `{"id":2,"kind":"chapter","title":"B","author":"","pages":4,"color_pages":1,"pictures":[],"is_pinned":false},`
  + `{"id":3,"kind":"chapter","title":"C","author":"","pages":4,"color_pages":0,"pictures":[],"is_pinned":false}`
  + `],"bundles":[{"id":1,"pages":8,"paper":"white"},{"id":2,"pages":4,"paper":"color"}],"reach":2}`
