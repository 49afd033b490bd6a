{"level":"meadow","number":161,"album":[{"litter":[{"name":"Nell","sex":"doe","clues":{"spots":{"shows":"spotted"},"horns":{"shows":"horned"},"fleece":{"both":["curly","straight"]},"coat":"unseen","ears":"unseen"}},{"name":"Gwen","sex":"doe","clues":{"spots":{"shows":"spotted"},"horns":{"shows":"hornless"},"fleece":{"both":["curly","straight"]},"coat":"unseen","ears":"unseen"}},{"name":"Digby","sex":"buck","clues":{"spots":{"shows":"spotted"},"horns":{"shows":"hornless"},"fleece":{"both":["curly","curly"]},"coat":"unseen","ears":"unseen"}},{"name":"Gus","sex":"buck","clues":{"spots":{"shows":"plain"},"horns":{"shows":"hornless"},"fleece":{"both":["curly","curly"]},"coat":"unseen","ears":"unseen"}}],"line":"doe"},{"litter":[],"line":"buck"},{"parents":{"mother":{"name":"Agnes","sex":"doe","clues":{"spots":{"both":["spotted","plain"]},"horns":{"both":["horned","horned"]},"fleece":{"both":["curly","curly"]},"coat":"unseen","ears":"unseen"}},"father":{"name":"Finn","sex":"buck","clues":{"spots":{"both":["spotted","plain"]},"horns":{"both":["hornless","hornless"]},"fleece":{"both":["curly","straight"]},"coat":"unseen","ears":"unseen"}}},"litter":[],"line":"doe"}],"visits":[{"fair":{"does":[{"name":"Ada","sex":"doe","clues":{"spots":{"both":["spotted","spotted"]},"horns":{"shows":"hornless"},"fleece":{"both":["curly","straight"]},"coat":"unseen","ears":"unseen"}},{"name":"Bess","sex":"doe","clues":{"spots":{"both":["spotted","plain"]},"horns":{"shows":"hornless"},"fleece":{"both":["curly","curly"]},"coat":"unseen","ears":"unseen"}},{"name":"Holly","sex":"doe","clues":{"spots":{"shows":"spotted"},"horns":{"both":["hornless","horned"]},"fleece":{"both":["curly","straight"]},"coat":"unseen","ears":"unseen"}}],"bucks":[{"name":"Bram","sex":"buck","clues":{"spots":{"shows":"spotted"},"horns":{"both":["hornless","horned"]},"fleece":{"both":["curly","curly"]},"coat":"unseen","ears":"unseen"}},{"name":"Dill","sex":"buck","clues":{"spots":{"both":["spotted","spotted"]},"horns":{"shows":"hornless"},"fleece":{"both":["curly","straight"]},"coat":"unseen","ears":"unseen"}},{"name":"Elm","sex":"buck","clues":{"spots":{"shows":"plain"},"horns":{"both":["hornless","hornless"]},"fleece":{"both":["curly","curly"]},"coat":"unseen","ears":"unseen"}}]},"refused":[{"doe":0,"buck":0}],"chores":[]}],"stage":"choosing","pedigree":{"spots":[{"mother":{"from_mother":"plain","from_father":"spotted"},"father":{"from_mother":"plain","from_father":"spotted"}},{"mother":{"from_mother":"spotted","from_father":"plain"},"father":{"from_mother":"spotted","from_father":"plain"}},{"mother":{"from_mother":"spotted","from_father":"plain"},"father":{"from_mother":"plain","from_father":"spotted"}}],"horns":[{"mother":{"from_mother":"hornless","from_father":"horned"},"father":{"from_mother":"horned","from_father":"hornless"}},{"mother":{"from_mother":"horned","from_father":"hornless"},"father":{"from_mother":"horned","from_father":"hornless"}},{"mother":{"from_mother":"horned","from_father":"horned"},"father":{"from_mother":"hornless","from_father":"hornless"}}],"fleece":[{"mother":{"from_mother":"straight","from_father":"curly"},"father":{"from_mother":"curly","from_father":"curly"}},{"mother":{"from_mother":"straight","from_father":"straight"},"father":{"from_mother":"curly","from_father":"straight"}},{"mother":{"from_mother":"curly","from_father":"curly"},"father":{"from_mother":"curly","from_father":"straight"}}],"coat":[{"mother":{"from_mother":"rust","from_father":"rust"},"father":{"from_mother":"honey","from_father":"ink"}},{"mother":{"from_mother":"snow","from_father":"rust"},"father":{"from_mother":"rust","from_father":"snow"}},{"mother":{"from_mother":"rust","from_father":"snow"},"father":{"from_mother":"snow","from_father":"ink"}}],"ears":[{"mother":{"from_mother":"perky","from_father":"perky"},"father":{"from_mother":"perky","from_father":"y"}},{"mother":{"from_mother":"perky","from_father":"lop"},"father":{"from_mother":"perky","from_father":"y"}},{"mother":{"from_mother":"lop","from_father":"perky"},"father":{"from_mother":"lop","from_father":"y"}}]}}
