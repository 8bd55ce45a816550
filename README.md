# Mold change barrier

A TCP server that lets a molding machine resume production only when its tool, material and
temperature stations have all verified the changeover in the same round.
