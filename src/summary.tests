// The effects as `info` lists them, for other modules' tests to compare.
pub fn listed(effects: [Effect]) -> List<Text> {
  effects.map(effect => copy (describe(effect).strip_suffix("\n") else panic("it isn't a line")))
}
