list a
list b
list c
test a
test b
test c
2 under the root
