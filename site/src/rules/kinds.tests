expect total([]) == 0
expect total([:button, :washer]) == 0
expect total([:sol, :pip, :washer, :pip, :tern]) == 57
expect total(Kind.all) == 88
