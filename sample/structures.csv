name,paired,region,system,synonyms
Cranium,no,Head,Skeletal/Bones,skull; braincase
Mandible,no,Head,Skeletal/Bones,lower jaw; jawbone
Brain,no,Head,Nervous/Central,encephalon
Sternum,no,Trunk/Thorax,Skeletal/Bones,breastbone
Left ventricle,no,Trunk/Thorax,Cardiovascular/Heart,LV
Right ventricle,no,Trunk/Thorax,Cardiovascular/Heart,RV
Atrium,yes,Trunk/Thorax,Cardiovascular/Heart,
Aorta,no,Trunk/Thorax; Trunk/Abdomen,Cardiovascular/Arteries,
Lung,yes,Trunk/Thorax,Respiratory,pulmo
Pancreas,no,Trunk/Abdomen,Digestive; Endocrine,
Sacrum,no,Trunk/Pelvis,Skeletal/Bones,os sacrum
Hip bone,yes,Trunk/Pelvis; Lower limb/Hip,Skeletal/Bones,os coxae; innominate bone
Femur,yes,Lower limb/Hip; Lower limb/Thigh; Lower limb/Knee,Skeletal/Bones,thigh bone; os femoris
Patella,yes,Lower limb/Knee,Skeletal/Bones,kneecap
Tibia,yes,Lower limb/Knee; Lower limb/Leg,Skeletal/Bones,shin bone
Fibula,yes,Lower limb/Knee; Lower limb/Leg,Skeletal/Bones,calf bone
Calcaneus,yes,Lower limb/Foot,Skeletal/Bones,heel bone
Anterior cruciate ligament,yes,Lower limb/Knee,Skeletal/Ligaments,ACL
Posterior cruciate ligament,yes,Lower limb/Knee,Skeletal/Ligaments,PCL
Tibial collateral ligament,yes,Lower limb/Knee,Skeletal/Ligaments,MCL; medial collateral ligament
Fibular collateral ligament,yes,Lower limb/Knee,Skeletal/Ligaments,LCL; lateral collateral ligament
Patellar ligament,yes,Lower limb/Knee,Skeletal/Ligaments,patellar tendon
Anterolateral ligament,yes,Lower limb/Knee,Skeletal/Ligaments,ALL
Medial meniscus,yes,Lower limb/Knee,Skeletal/Cartilage,semilunar cartilage
Lateral meniscus,yes,Lower limb/Knee,Skeletal/Cartilage,semilunar cartilage
Rectus femoris,yes,Lower limb/Thigh,Muscular/Quadriceps,quads
Vastus lateralis,yes,Lower limb/Thigh,Muscular/Quadriceps,quads
Vastus medialis,yes,Lower limb/Thigh,Muscular/Quadriceps,quads; VMO
Vastus intermedius,yes,Lower limb/Thigh,Muscular/Quadriceps,quads
Biceps femoris,yes,Lower limb/Thigh,Muscular/Hamstrings,
Semitendinosus,yes,Lower limb/Thigh,Muscular/Hamstrings,
Popliteus,yes,Lower limb/Knee,Muscular,
Gastrocnemius,yes,Lower limb/Knee; Lower limb/Leg,Muscular,calf muscle
Femoral artery,yes,Lower limb/Thigh,Cardiovascular/Arteries,
Popliteal artery,yes,Lower limb/Knee,Cardiovascular/Arteries,
Middle genicular artery,yes,Lower limb/Knee,Cardiovascular/Arteries,
Popliteal vein,yes,Lower limb/Knee,Cardiovascular/Veins,
Great saphenous vein,yes,Lower limb/Thigh; Lower limb/Knee; Lower limb/Leg,Cardiovascular/Veins,long saphenous vein; GSV
Sciatic nerve,yes,Lower limb/Hip; Lower limb/Thigh,Nervous/Peripheral nerves,
Tibial nerve,yes,Lower limb/Knee; Lower limb/Leg,Nervous/Peripheral nerves,
Common fibular nerve,yes,Lower limb/Knee,Nervous/Peripheral nerves,common peroneal nerve
Humerus,yes,Upper limb/Arm,Skeletal/Bones,upper arm bone
Biceps brachii,yes,Upper limb/Arm,Muscular,biceps
