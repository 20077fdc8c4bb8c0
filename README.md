# Downloads That Find Their Speed

A UDP file server that learns each path's capacity from selective acknowledgments.
