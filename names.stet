// Keeps each name once, so that a number can stand for it.

pub type Names { pub readonly texts: List<Text> = [], indexes: Map<Text, Size> = Map() }
  claim every name, index in @indexes { @texts.get(index) == name }
  claim every index, name in @texts { @indexes.get(name) == index }

pub fn Names.new() -> Names { Names {} }

pub fn Names.index_of(edit self, name: Str) -> Size {
  claim @texts.get(result) == name and (old @texts).is_prefix_of(@texts)

  if @indexes.get(name) is some(index) { return index }
  index = @texts.size
  @texts.push(name)
  @indexes[name] = index
  index
}

pub fn Names.find(self, name: Str) -> Size? { @indexes.get(name) }
