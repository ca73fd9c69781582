module example.com/cheaper-ways

go 1.23

require example.com/matatu v0.0.0

replace example.com/matatu => ./matatu
