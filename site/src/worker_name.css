.address { font-size: 0.875em; overflow-wrap: anywhere }
