b { overflow-wrap: anywhere }
small { flex: none }
