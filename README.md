# The Seahorse Morning Dance

A matching game for six to ten players, who reach it with any line-by-line TCP client.
