# underlines

A Stet package that draws solid, dotted and wavy underlines, and leaves tidy gaps where letters cross them.
