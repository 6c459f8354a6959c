image,group
c1,control
c2,control
l1,low dose
l2,low dose
l3,low dose
h1,high dose
h2,high dose
h3,high dose
