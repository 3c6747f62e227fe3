
1839360060 83006 6 3 82709
