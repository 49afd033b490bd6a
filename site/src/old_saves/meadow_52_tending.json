{"level":"meadow","number":52,"album":[{"parents":{"mother":{"name":"Greta","sex":"doe","clues":{"spots":{"shows":"spotted"},"horns":{"both":["hornless","horned"]},"fleece":{"both":["curly","straight"]},"coat":"unseen","ears":"unseen"}},"father":{"name":"Cob","sex":"buck","clues":{"spots":{"both":["spotted","plain"]},"horns":{"shows":"horned"},"fleece":{"both":["curly","straight"]},"coat":"unseen","ears":"unseen"}}},"litter":[{"name":"Clover","sex":"doe","clues":{"spots":{"shows":"spotted"},"horns":{"shows":"horned"},"fleece":{"both":["straight","straight"]},"coat":"unseen","ears":"unseen"}},{"name":"Colt","sex":"buck","clues":{"spots":{"shows":"spotted"},"horns":{"shows":"hornless"},"fleece":{"both":["curly","straight"]},"coat":"unseen","ears":"unseen"}},{"name":"Vetch","sex":"buck","clues":{"spots":{"shows":"spotted"},"horns":{"shows":"hornless"},"fleece":{"both":["curly","curly"]},"coat":"unseen","ears":"unseen"}},{"name":"Basil","sex":"buck","clues":{"spots":{"shows":"spotted"},"horns":{"shows":"hornless"},"fleece":{"both":["curly","straight"]},"coat":"unseen","ears":"unseen"}}],"line":"doe"},{"parents":{"mother":{"name":"Maud","sex":"doe","clues":{"spots":{"shows":"spotted"},"horns":{"both":["hornless","horned"]},"fleece":{"both":["curly","straight"]},"coat":"unseen","ears":"unseen"}},"father":{"name":"Ezra","sex":"buck","clues":{"spots":{"shows":"spotted"},"horns":{"both":["hornless","horned"]},"fleece":{"both":["curly","straight"]},"coat":"unseen","ears":"unseen"}}},"litter":[{"name":"Rue","sex":"doe","clues":{"spots":{"shows":"spotted"},"horns":{"shows":"hornless"},"fleece":{"both":["curly","straight"]},"coat":"unseen","ears":"unseen"}},{"name":"Wren","sex":"doe","clues":{"spots":{"shows":"spotted"},"horns":{"shows":"horned"},"fleece":{"both":["curly","curly"]},"coat":"unseen","ears":"unseen"}}],"line":"buck"},{"parents":{"mother":{"name":"Effie","sex":"doe","clues":{"spots":{"both":["spotted","plain"]},"horns":{"both":["horned","horned"]},"fleece":{"both":["curly","straight"]},"coat":"unseen","ears":"unseen"}},"father":{"name":"Kip","sex":"buck","clues":{"spots":{"both":["plain","plain"]},"horns":{"both":["hornless","hornless"]},"fleece":{"both":["curly","straight"]},"coat":"unseen","ears":"unseen"}}},"litter":[],"line":"doe"}],"visits":[{"fair":{"does":[{"name":"Edie","sex":"doe","clues":{"spots":{"both":["spotted","plain"]},"horns":{"shows":"horned"},"fleece":{"both":["curly","straight"]},"coat":"unseen","ears":"unseen"}},{"name":"Greta","sex":"doe","clues":{"spots":{"shows":"spotted"},"horns":{"both":["hornless","horned"]},"fleece":{"both":["curly","straight"]},"coat":"unseen","ears":"unseen"}},{"name":"Quince","sex":"doe","clues":{"spots":{"shows":"plain"},"horns":{"both":["hornless","horned"]},"fleece":{"both":["curly","curly"]},"coat":"unseen","ears":"unseen"}}],"bucks":[{"name":"Cob","sex":"buck","clues":{"spots":{"both":["spotted","plain"]},"horns":{"shows":"horned"},"fleece":{"both":["curly","straight"]},"coat":"unseen","ears":"unseen"}},{"name":"Dill","sex":"buck","clues":{"spots":{"both":["spotted","spotted"]},"horns":{"shows":"hornless"},"fleece":{"both":["curly","curly"]},"coat":"unseen","ears":"unseen"}},{"name":"Ned","sex":"buck","clues":{"spots":{"both":["spotted","plain"]},"horns":{"shows":"hornless"},"fleece":{"both":["curly","curly"]},"coat":"unseen","ears":"unseen"}}]},"refused":[],"chores":["spots","horns"]},{"fair":{"does":[{"name":"Gwen","sex":"doe","clues":{"spots":{"shows":"plain"},"horns":{"both":["hornless","horned"]},"fleece":{"both":["straight","straight"]},"coat":"unseen","ears":"unseen"}},{"name":"Ivy","sex":"doe","clues":{"spots":{"shows":"spotted"},"horns":{"both":["hornless","hornless"]},"fleece":{"both":["curly","curly"]},"coat":"unseen","ears":"unseen"}},{"name":"Maud","sex":"doe","clues":{"spots":{"shows":"spotted"},"horns":{"both":["hornless","horned"]},"fleece":{"both":["curly","straight"]},"coat":"unseen","ears":"unseen"}}],"bucks":[{"name":"Elm","sex":"buck","clues":{"spots":{"both":["spotted","spotted"]},"horns":{"shows":"hornless"},"fleece":{"both":["curly","curly"]},"coat":"unseen","ears":"unseen"}},{"name":"Ezra","sex":"buck","clues":{"spots":{"shows":"spotted"},"horns":{"both":["hornless","horned"]},"fleece":{"both":["curly","straight"]},"coat":"unseen","ears":"unseen"}},{"name":"Rufus","sex":"buck","clues":{"spots":{"both":["spotted","plain"]},"horns":{"shows":"horned"},"fleece":{"both":["curly","straight"]},"coat":"unseen","ears":"unseen"}}]},"refused":[],"chores":["spots"]}],"stage":"tending","pedigree":{"spots":[{"mother":{"from_mother":"spotted","from_father":"spotted"},"father":{"from_mother":"spotted","from_father":"plain"}},{"mother":{"from_mother":"spotted","from_father":"plain"},"father":{"from_mother":"spotted","from_father":"plain"}},{"mother":{"from_mother":"spotted","from_father":"plain"},"father":{"from_mother":"plain","from_father":"plain"}}],"horns":[{"mother":{"from_mother":"horned","from_father":"hornless"},"father":{"from_mother":"horned","from_father":"horned"}},{"mother":{"from_mother":"horned","from_father":"hornless"},"father":{"from_mother":"horned","from_father":"hornless"}},{"mother":{"from_mother":"horned","from_father":"horned"},"father":{"from_mother":"hornless","from_father":"hornless"}}],"fleece":[{"mother":{"from_mother":"curly","from_father":"straight"},"father":{"from_mother":"straight","from_father":"curly"}},{"mother":{"from_mother":"curly","from_father":"straight"},"father":{"from_mother":"straight","from_father":"curly"}},{"mother":{"from_mother":"straight","from_father":"curly"},"father":{"from_mother":"curly","from_father":"straight"}}],"coat":[{"mother":{"from_mother":"rust","from_father":"rust"},"father":{"from_mother":"snow","from_father":"honey"}},{"mother":{"from_mother":"ink","from_father":"rust"},"father":{"from_mother":"ink","from_father":"rust"}},{"mother":{"from_mother":"ink","from_father":"honey"},"father":{"from_mother":"rust","from_father":"snow"}}],"ears":[{"mother":{"from_mother":"lop","from_father":"lop"},"father":{"from_mother":"perky","from_father":"y"}},{"mother":{"from_mother":"perky","from_father":"lop"},"father":{"from_mother":"lop","from_father":"y"}},{"mother":{"from_mother":"lop","from_father":"lop"},"father":{"from_mother":"perky","from_father":"y"}}]}}
