.caption { min-height: 3lh; }
