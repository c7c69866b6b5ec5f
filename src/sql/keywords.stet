// The words that SQL keeps for itself, whether or not this program supports what they mean.

pub type Role =
  | keyword
  // It can't be a name either. If it could, `a LEFT JOIN b` would be read as an inner join, with
  // "left" as another name for `a`.
  | unsupported
  // It can be a name, except straight after a table, for the same reason.
  | unsupported_join
  | name

// `word` is in lower case.
pub table role_of(word: Str) -> Role {
  "and" or "as" or "between" or "by" or "create" or "cross" or "from" => :keyword
  "group" or "in" or "inner" or "join" or "not" or "on" or "or" => :keyword
  "select" or "table" or "union" or "where" => :keyword
  "case" or "distinct" or "except" or "exists" or "full" or "having" => :unsupported
  "intersect" or "is" or "left" or "like" or "limit" or "natural" or "null" => :unsupported
  "order" or "outer" or "right" or "using"  => :unsupported
  "anti" or "asof" or "semi"                => :unsupported_join
  else                                      => :name
}
