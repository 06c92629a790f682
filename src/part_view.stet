// One part of a `Measurement` or a `Rounded`, borrowed from it.
//
// Both keep their first part in fields of their own, since callers read its `plus` and `minus`
// there. Keeping a whole list as well would copy those two, and make every measurement slower to
// make and to round. So other code sees the list through `part_count()` and `part(at)`.

pub data PartView<Side> { plus: read Side, minus: read Side, label: Str }
