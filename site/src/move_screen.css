.moving-from { overflow-wrap: anywhere }
