textarea { height: 12rem; field-sizing: fixed; }
