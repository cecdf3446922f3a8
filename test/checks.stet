// How the scripts in this folder report a broken rule.

pub data Broken { rule: Text }

pub fn check(is_true: Bool, rule: Str) {
  if not is_true { fail Broken { rule } }
}
