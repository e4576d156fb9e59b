system {
    host-name bergen-r1;
}
interfaces {
    ge-0/0/0 {
        description "To Oslo [NX-1001]";
    }
    ge-0/0/1 {
        description "Spare NX-2040";
    }
    ge-0/0/2 {
        description "Spare NX-2040";
    }
}
