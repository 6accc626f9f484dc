
3880231616 21818 66 3 5632
