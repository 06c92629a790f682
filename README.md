# uncertainty

A Stet package that writes measurements and their error margins to justified precision.
