// How a village is named wherever its district isn't shown beside it, since two districts may each
// have a village of that name. The server sorts by this too, so that lists are in the order that
// they read.
pub fn full_name(village: Str, district: Str) -> Text { "{village}, {district}" }
