# Pockets Full of Gravity

A full-screen terminal game. Flip gravity to carry your pocket money through the arcade to the shop.

    stet build && tmp/main
