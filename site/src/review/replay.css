.caption { min-height: 2lh; }
