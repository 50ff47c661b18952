.address { display: inline-block; overflow-wrap: anywhere }
