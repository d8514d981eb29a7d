part of pack

// Whether all that has happened since is that packs were added.
spec fn Packer.extends(self, earlier: Packer) -> Bool {
  earlier.commands.is_prefix_of(@commands) and every id: CommandId {
    id >= earlier.commands.size
      or members_of(@packs_of_several, id) == members_of(earlier.packs_of_several, id)
  }
}

// Whether these commands exist, and none of them is a pack of several.
spec fn Packer.are_declared(self, ids: [CommandId]) -> Bool {
  every id in ids {
    id < @commands.size and members_of(@packs_of_several, id) == [id]
  }
}

proof fn members_stay(earlier: Packer, later: Packer, ids: [CommandId]) {
  require later.extends(earlier), all_exist(ids, earlier.commands.size)
  claim all_members(later.packs_of_several, ids) == all_members(earlier.packs_of_several, ids)
}

proof fn pack_stays(commands: [Field], longer: [Field], id: CommandId, members: [CommandId]) {
  require commands.is_prefix_of(longer), is_pack_of(commands, id, members)
  claim is_pack_of(longer, id, members)
}

proof fn has_its_members(packs: Map<CommandId, List<CommandId>>, ids: [CommandId], at: Int) {
  require 0 <= at < ids.size
  claim every member in members_of(packs, ids[at]) { all_members(packs, ids).has(member) }
}
